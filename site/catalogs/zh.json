{
  "deps/extra/data_table/data_table.Say.table_ascending: {column}, ascending": "{column}，升序",
  "deps/extra/data_table/data_table.Say.table_blank: (blank)": "（空）",
  "deps/extra/data_table/data_table.Say.table_clear_filters: Clear filters": "清除筛选",
  "deps/extra/data_table/data_table.Say.table_clear_selection: Clear selection": "取消选择",
  "deps/extra/data_table/data_table.Say.table_columns: Columns": "列",
  "deps/extra/data_table/data_table.Say.table_descending: {column}, descending": "{column}，降序",
  "deps/extra/data_table/data_table.Say.table_filter: Filter by {column}": "按{column}筛选",
  "deps/extra/data_table/data_table.Say.table_filter_in_use: Filter by {column} ({count, number})": "按{column}筛选（{count, number}）",
  "deps/extra/data_table/data_table.Say.table_loading: Loading…": "加载中…",
  "deps/extra/data_table/data_table.Say.table_no: No": "否",
  "deps/extra/data_table/data_table.Say.table_no_matches: No results": "没有结果",
  "deps/extra/data_table/data_table.Say.table_no_matches_hint: Try other words, or fewer filters.": "换个关键词，或减少筛选条件。",
  "deps/extra/data_table/data_table.Say.table_no_rows: Nothing here yet": "暂无内容",
  "deps/extra/data_table/data_table.Say.table_number: {n, number}": "{n, number}",
  "deps/extra/data_table/data_table.Say.table_page_size: Rows per page": "每页行数",
  "deps/extra/data_table/data_table.Say.table_reset: Reset": "重置",
  "deps/extra/data_table/data_table.Say.table_resize: Resize {column}": "调整{column}的宽度",
  "deps/extra/data_table/data_table.Say.table_search: Search": "搜索",
  "deps/extra/data_table/data_table.Say.table_select_all: Select all {total, number}": "选择全部 {total, number} 行",
  "deps/extra/data_table/data_table.Say.table_select_page: Select all rows shown": "选择显示的所有行",
  "deps/extra/data_table/data_table.Say.table_select_row: Select {row}": "选择{row}",
  "deps/extra/data_table/data_table.Say.table_selected: {count, number} of {total, number} selected": "共 {total, number} 行，已选 {count, number} 行",
  "deps/extra/data_table/data_table.Say.table_showing: {first, number}–{last, number} of {total, number}": "第 {first, number}–{last, number} 行，共 {total, number} 行",
  "deps/extra/data_table/data_table.Say.table_sort: Sort by": "排序方式",
  "deps/extra/data_table/data_table.Say.table_sort_rank: {column}, sort {rank, number}": "{column}，第 {rank, number} 排序条件",
  "deps/extra/data_table/data_table.Say.table_unsorted: Default order": "默认顺序",
  "deps/extra/data_table/data_table.Say.table_yes: Yes": "是",
  "deps/extra/sortable/sortable.Say.sortable_canceled: Canceled. {row} is back at {at} of {count} in {list}.": "已取消。{row}回到{list}第 {at} 位，共 {count} 位。",
  "deps/extra/sortable/sortable.Say.sortable_dropped: Dropped {row}, {at} of {count} in {list}.": "已放下{row}，位于{list}第 {at} 位，共 {count} 位。",
  "deps/extra/sortable/sortable.Say.sortable_gone: {row} is no longer in {list}.": "{row}已不在{list}中。",
  "deps/extra/sortable/sortable.Say.sortable_handle: Move {row}": "移动{row}",
  "deps/extra/sortable/sortable.Say.sortable_lifted: Picked up {row}, {at} of {count} in {list}. The arrow keys move it, Space drops it, and Escape cancels.": "已拿起{row}，位于{list}第 {at} 位，共 {count} 位。方向键移动，空格键放下，Esc 键取消。",
  "deps/extra/sortable/sortable.Say.sortable_moved: {row} is {at} of {count} in {list}.": "{row}位于{list}第 {at} 位，共 {count} 位。",
  "document: The First Answer Wins": "先答者胜",
  "document: Watch an early answer bury a better one, then replay the same readers under other ways of ordering the page.": "看一个早到的回答如何埋没更好的回答，再让同一批读者在不同的排序方式下重来一遍。",
  "site/src/app.Say.lead: Chinese forums call it “grabbing the sofa”: reply first, and you get the best seat on the page. Here is how a middling answer keeps that seat all day, and what it takes to get a better one seen.": "论坛里管这叫“抢沙发”：谁先回复，谁就坐上全页最好的位置。来看看一个平庸的回答怎样霸占沙发一整天，以及怎样才能让更好的回答被看见。",
  "site/src/app.Say.title: The First Answer Wins": "先答者胜",
  "site/src/chapters/closing.Say.cautious_lesson: Judged by her share of upvotes, she needn’t match Ah Fei’s pile. But she still has to gather the evidence from the bottom of the page.": "看赞同率，她就不必追平阿飞的票数。但她仍得在页面底部一点点攒够证据。",
  "site/src/chapters/closing.Say.cautious_title: A rate lets her climb, slowly": "按比例排，她能慢慢爬上来",
  "site/src/chapters/closing.Say.copied: The link is copied.": "链接已复制。",
  "site/src/chapters/closing.Say.copy_link: Copy a link to your version of the day": "复制链接，分享你安排的这一天",
  "site/src/chapters/closing.Say.limits: This is a model, and its people are made up. Its visitors vote honestly, aren’t swayed by the votes they see, and give up regardless of what they’ve read. Cautious approval is the lower end of Wilson’s 95% interval.": "这只是一个模型，人物均为虚构。访客诚实投票，不受已有票数影响，何时离开也与读到的内容无关。保守赞同率取威尔逊 95% 置信区间的下限。",
  "site/src/chapters/closing.Say.not_copied: This browser wouldn’t copy it. The address bar has the same link.": "浏览器不允许复制。地址栏里就是同一个链接。",
  "site/src/chapters/closing.Say.raw_lesson: An answer can only win votes from people who reach it. A low score on a late answer often means unread, and not unloved.": "只有读到回答的人才会给它投票。迟到的回答得分低，往往是没人读到，而不是没人喜欢。",
  "site/src/chapters/closing.Say.raw_title: A score counts seats as well as merit": "得分既看水平，也看座位",
  "site/src/chapters/closing.Say.title: What to tell Auntie Ding": "该怎么跟丁阿姨解释",
  "site/src/chapters/closing.Say.trial_lesson: A short spell on top soon finds a good answer. Poor ones get their turn too, so long trials can cost more than they find.": "短暂置顶很快就能发现好回答。差回答也会轮到，所以试用太久可能得不偿失。",
  "site/src/chapters/closing.Say.trial_title: A trial buys the evidence": "置顶试用换来证据",
  "site/src/chapters/curtain.Say.caption: How far each visitor read": "每位访客读到了哪里",
  "site/src/chapters/guess.Say.answers: The answers": "全部回答",
  "site/src/chapters/guess.Say.lead: It’s midnight, and 960 people have visited. Like a ranking method, you can see only their votes. Drag the answers into order, with the best on top.": "已是午夜，今天来过 960 人。和排序方法一样，你只能看到他们的投票。请拖动回答排出顺序，把最好的放在最上面。",
  "site/src/chapters/guess.Say.lead_revealed: Each answer has a hidden quality: the share of voters it would please if everyone read it. Here they are, in the order that you chose.": "每个回答都有一个隐藏的质量：假如人人都读到它，投票者中会有多大比例赞同。下面按你排的顺序揭晓。",
  "site/src/chapters/guess.Say.lead_skipped: Each answer has a hidden quality: the share of voters it would please if everyone read it. Here they are, in the order that they were posted.": "每个回答都有一个隐藏的质量：假如人人都读到它，投票者中会有多大比例赞同。下面按发布的先后揭晓。",
  "site/src/chapters/guess.Say.marks: You got {yours} of {pairs} pairs the right way round. The site, which sorts by upvotes minus downvotes, got {raw}, and kept Ah Fei on top all day.": "两两比较共 {pairs} 组，你排对了 {yours} 组。网站按赞同数减反对数排序，排对了 {raw} 组，还让阿飞在榜首待了一整天。",
  "site/src/chapters/guess.Say.next: Watch how it happened": "看看这是怎么发生的",
  "site/src/chapters/guess.Say.posted: posted {time}": "{time} 发布",
  "site/src/chapters/guess.Say.show_quality: Reveal their hidden quality": "揭晓隐藏的质量",
  "site/src/chapters/guess.Say.title: Which answer is best?": "哪个回答最好？",
  "site/src/chapters/guess.Say.true_place: {place, selectordinal, =1 {The best} =5 {The worst} two {#nd best} few {#rd best} other {#th best}}": "{place, selectordinal, =1 {最好} =5 {最差} other {第 # 名}}",
  "site/src/chapters/guess.Say.your_place: {place, selectordinal, =1 {You found the best answer.} two {You put the best answer #nd.} few {You put the best answer #rd.} other {You put the best answer #th.}}": "{place, selectordinal, =1 {你找到了最好的回答。} other {你把最好的回答排在了第 # 位。}}",
  "site/src/chapters/guess.Say.your_ranking: Your ranking": "你的排序",
  "site/src/chapters/luck.Say.average: Average": "平均",
  "site/src/chapters/luck.Say.lead: A few early votes can decide a whole day. Keep the qualities, arrival times and settings that you chose above, and try them on other people. Each dot is one crowd.": "最初的几票就可能左右一整天。保留你在上面选的质量、发布时间和设置，换别的人来试试。每个圆点代表一批访客。",
  "site/src/chapters/luck.Say.method: Method": "方法",
  "site/src/chapters/luck.Say.progress: {done} of {total} crowds tried": "已试 {done} 批，共 {total} 批",
  "site/src/chapters/luck.Say.results: Results for each method": "各方法的结果",
  "site/src/chapters/luck.Say.spread: Visitors who reached {is_shared, select, true {a} other {the}} best answer": "读到{is_shared, select, true {最佳回答之一} other {最佳回答}}的访客数",
  "site/src/chapters/luck.Say.start: Try {total} other crowds": "再试 {total} 批访客",
  "site/src/chapters/luck.Say.ties: Tied first": "并列第一",
  "site/src/chapters/luck.Say.title: Was it just luck?": "会不会只是运气？",
  "site/src/chapters/luck.Say.wins: Won": "获胜",
  "site/src/chapters/notice.Say.damaged: This link is damaged, so what you see is the story’s own day, not the one that was sent.": "这个链接已损坏，所以你看到的是故事里原本的那一天，不是对方分享的那一天。",
  "site/src/chapters/notice.Say.skip: Go straight to chapter 3": "直接去第 3 章",
  "site/src/chapters/notice.Say.waiting: A changed day is waiting in chapter 3. Rank the answers first, or skip ahead, which reveals their hidden quality.": "有改动过的一天在第 3 章等着你。你可以先给回答排序，也可以直接跳过去，那样会揭晓隐藏的质量。",
  "site/src/chapters/replay.Say.lead: Set anyone’s quality, or drag their arrival. No method is told that {name} wrote the best answer. Of the visitors who come after it’s posted, how many get to read it?": "调整任何人的回答质量，或拖动发布时间。没有哪种方法知道{name}的回答最好。在它发布之后到来的访客里，有多少人能读到它？",
  "site/src/chapters/replay.Say.lead_shared: Set anyone’s quality, or drag their arrival. No method is told that {names} each wrote a best answer. Of the visitors who come after one is posted, how many get to read one?": "调整任何人的回答质量，或拖动发布时间。没有哪种方法知道{names}的回答并列最好。在其中最早的一个发布之后到来的访客里，有多少人能读到其中之一？",
  "site/src/chapters/replay.Say.out_of: of {count}": "/ {count}",
  "site/src/chapters/replay.Say.reached: reached {is_shared, select, true {a} other {the}} best answer": "人读到了{is_shared, select, true {最佳回答之一} other {最佳回答}}",
  "site/src/chapters/replay.Say.title: Replay the same visitors, three ways": "同一批访客，三种排法",
  "site/src/chapters/replay.Say.winner: Winner": "胜出",
  "site/src/chapters/scores.Say.caption: Upvotes minus downvotes": "赞同数减反对数",
  "site/src/chapters/watch.Say.again: Play again": "重新播放",
  "site/src/chapters/watch.Say.arrives: {name} answers at {time}": "{name}将在 {time} 回答",
  "site/src/chapters/watch.Say.fifth_beat: Ermao adds a joke. Nearly all of Auntie Ding’s voters approve, yet she is still stuck in third.": "二毛抖了个机灵。给丁阿姨投票的人几乎都赞同，她却还困在第三位。",
  "site/src/chapters/watch.Say.first_beat: Ah Fei grabs the sofa. His answer is so-so, but it’s the only one there is to vote for.": "阿飞抢到了沙发。回答很一般，可眼下能投票的只有它。",
  "site/src/chapters/watch.Say.fourth_beat: The best answer arrives, with a score of zero. Watch how few people read far enough to find it.": "最好的回答来了，得分从零开始。看看能读到它的人有多么少。",
  "site/src/chapters/watch.Say.last_beat: Midnight. {first} people read the first answer, and only {best} read the best one. Nobody cheated.": "午夜到了。{first} 人读了第一个回答，只有 {best} 人读到最好的那个。没有任何人作弊。",
  "site/src/chapters/watch.Say.lead: One visitor comes each minute and reads from the top. After each answer, six in ten give up. Half of an answer’s readers vote on it, and every vote is honest.": "每分钟来一位访客，从上往下读。每读完一个回答，十人里有六人离开。读到某个回答的人里有一半会投票，每一票都出自真心。",
  "site/src/chapters/watch.Say.pause: Pause": "暂停",
  "site/src/chapters/watch.Say.play: Play": "播放",
  "site/src/chapters/watch.Say.readers: {count, plural, one {# reader} other {# readers}}": "{count, plural, other {# 人读过}}",
  "site/src/chapters/watch.Say.second_beat: Little Bao starts in second place, and most visitors leave before they get there.": "小包从第二位起步，多数访客还没读到那里就走了。",
  "site/src/chapters/watch.Say.step: Next visitor": "下一位访客",
  "site/src/chapters/watch.Say.the_page: The page, by raw score": "按净得分排序的页面",
  "site/src/chapters/watch.Say.third_beat: Teacher Chen’s answer is better than Ah Fei’s. With so few readers, it still falls behind.": "陈老师答得比阿飞好。可读到的人太少，差距还是越拉越大。",
  "site/src/chapters/watch.Say.time_of_day: Time of day": "时间",
  "site/src/chapters/watch.Say.title: Position earns votes, and votes earn position": "位置带来赞同，赞同巩固位置",
  "site/src/chapters/watch.Say.visitor: Visitor {number} of {total}": "第 {number} / {total} 位访客",
  "site/src/lab/arrivals.Say.arrival_of: When {name} answers": "{name}的发布时间",
  "site/src/lab/arrivals.Say.quality: quality {percent}%": "质量 {percent}%",
  "site/src/lab/arrivals.Say.too_late: too late": "没赶上",
  "site/src/lab/experiments.Experiment.best_first: She grabs the sofa": "她抢到了沙发",
  "site/src/lab/experiments.Experiment.close_call: A close call": "只好一点点",
  "site/src/lab/experiments.Experiment.everyone_reads: Everyone reads everything": "人人都读到底",
  "site/src/lab/experiments.Experiment.first_is_best: The first answer is best": "第一个回答最好",
  "site/src/lab/experiments.Experiment.long_queue: A queue for long trials": "试用太久，排起长队",
  "site/src/lab/experiments.Experiment.nobody_scrolls: Nobody scrolls": "没人往下翻",
  "site/src/lab/experiments.Experiment.original: The day you watched": "刚才那一天",
  "site/src/lab/positions.Say.lines: place on the page, top to bottom": "在页面上的位置，从上到下",
  "site/src/lab/positions.Say.missed: visitors who didn’t": "没读到的访客",
  "site/src/lab/positions.Say.ticks: visitors who reached {is_shared, select, true {a} other {the}} best answer": "读到{is_shared, select, true {最佳回答之一} other {最佳回答}}的访客",
  "site/src/lab/qualities.Say.as_told: Each answer’s hidden quality": "每个回答隐藏的质量",
  "site/src/lab/qualities.Say.changed: These aren’t the story’s qualities.": "这些质量和故事里的不一样。",
  "site/src/lab/qualities.Say.lower: Lower {name}’s quality": "调低{name}的回答质量",
  "site/src/lab/qualities.Say.quality_of: {name}’s quality": "{name}的回答质量",
  "site/src/lab/qualities.Say.raise: Raise {name}’s quality": "调高{name}的回答质量",
  "site/src/lab/settings.Say.another_crowd: Bring in another crowd": "换一批访客",
  "site/src/lab/settings.Say.crowd: Crowd no. {number}": "第 {number} 批",
  "site/src/lab/settings.Say.moderator: A moderator looks in every hour": "版主每小时来看一次",
  "site/src/lab/settings.Say.patience: Readers who go on to the next answer": "继续读下一个回答的比例",
  "site/src/lab/settings.Say.trial_length: Readers in a newcomer’s trial": "新回答试用期的读者数",
  "site/src/lab/verdict.Say.all_tie: All three methods tie.": "三种方法打成平手。",
  "site/src/lab/verdict.Say.margin: {count, plural, one {# visitor} other {# visitors}} reached {is_shared, select, true {a best answer} other {it}}, {lead} more than with {next}.": "{count, plural, other {# 位访客}}读到了{is_shared, select, true {最佳回答之一} other {它}}，比“{next}”多 {lead} 位。",
  "site/src/lab/verdict.Say.no_margin: {count, plural, one {# visitor} other {# visitors}} reached {is_shared, select, true {a best answer} other {it}} with each.": "每种方法下都有 {count, plural, other {# 位访客}}读到{is_shared, select, true {最佳回答之一} other {它}}。",
  "site/src/lab/verdict.Say.nobody: No method showed anyone {is_shared, select, true {a} other {the}} best answer.": "没有一种方法让人读到{is_shared, select, true {任何一个最佳回答} other {最佳回答}}。",
  "site/src/lab/verdict.Say.post_earlier: Try posting {is_shared, select, true {one} other {it}} earlier.": "试试让{is_shared, select, true {其中之一} other {它}}早点发布。",
  "site/src/lab/verdict.Say.read_further: Try letting more readers go on to the next answer.": "试试调高“继续读下一个回答的比例”。",
  "site/src/lab/verdict.Say.tie: It’s a tie between {methods}.": "{methods}并列第一。",
  "site/src/lab/verdict.Say.verdict: The verdict": "结论",
  "site/src/lab/verdict.Say.wins: {method} showed {is_shared, select, true {a} other {the}} best answer most often.": "“{method}”让最多的人读到了{is_shared, select, true {最佳回答之一} other {最佳回答}}。",
  "site/src/lab/visitor.Say.choose: Visitor to follow": "要跟随的访客",
  "site/src/lab/visitor.Say.earlier: Earlier visitor": "前一位访客",
  "site/src/lab/visitor.Say.later: Later visitor": "后一位访客",
  "site/src/lab/visitor.Say.moderator: Visitor {number}, at {time}, is the moderator. She reads every answer, and votes on each just once: up for a quality of {standard}% or more, and otherwise down.": "第 {number} 位访客在 {time} 到来，她是版主。她会读完所有回答，每个回答只投一次票：质量达到 {standard}% 就投赞同票，否则投反对票。",
  "site/src/lab/visitor.Say.no_answers: Nobody has answered yet.": "还没有人回答。",
  "site/src/lab/visitor.Say.on_trial: on trial": "试用中",
  "site/src/lab/visitor.Say.portrait: Visitor {number} comes at {time}, with the patience for {depth, plural, one {# answer} other {# answers}}. They bring the same tastes to every page.": "第 {number} 位访客在 {time} 到来，最多有耐心读 {depth, plural, other {# 个回答}}。无论面对哪个页面，口味都一样。",
  "site/src/lab/visitor.Say.title: One visitor, three pages": "一位访客，三个页面",
  "site/src/parts/beads.Say.already_voted: already voted": "已投过票",
  "site/src/parts/beads.Say.downvoted: voted down": "反对",
  "site/src/parts/beads.Say.just_read: read": "读了",
  "site/src/parts/beads.Say.unreached: never reached": "没读到",
  "site/src/parts/beads.Say.upvoted: voted up": "赞同",
  "site/src/parts/cast.Say.ah_fei: Ah Fei": "阿飞",
  "site/src/parts/cast.Say.ah_fei_answer: First! Salt the water. My mum always does.": "沙发！水里放点盐，我妈一直这么煮。",
  "site/src/parts/cast.Say.asked: Asked at 08:00 on New Year’s Eve": "提问于除夕 08:00",
  "site/src/parts/cast.Say.bao: Little Bao": "小包",
  "site/src/parts/cast.Say.bao_answer: Stir them, so they don’t stick to the bottom.": "搅一搅，别让它们粘锅底。",
  "site/src/parts/cast.Say.chen: Teacher Chen": "陈老师",
  "site/src/parts/cast.Say.chen_answer: A rolling boil tears them. Add cold water each time it rises.": "大滚会把皮冲破。每次水一开就点些凉水。",
  "site/src/parts/cast.Say.ding: Auntie Ding": "丁阿姨",
  "site/src/parts/cast.Say.ding_answer: Wet filling and trapped air. Wring the cabbage, press the air out, then simmer.": "馅太湿，又包进了空气。白菜挤干水，捏紧排出气，再用小火煮。",
  "site/src/parts/cast.Say.downvotes: Downvotes": "反对数",
  "site/src/parts/cast.Say.ermao: Ermao": "二毛",
  "site/src/parts/cast.Say.ermao_answer: Call it meatball soup. Problem solved.": "就说是丸子片儿汤，问题解决。",
  "site/src/parts/cast.Say.question: Why do my dumplings burst in the pot?": "饺子为什么一煮就破？",
  "site/src/parts/cast.Say.upvotes: Upvotes": "赞同数",
  "site/src/parts/methods.Say.cautious: Cautious approval": "保守赞同率",
  "site/src/parts/methods.Say.cautious_rule: The share of votes that are up, marked down while they’re few: 2 of 2 counts as 34%, and 55 of 59 as 84%.": "看赞同票的占比，票少就打折：2 票全赞同算 34%，59 票中 55 票赞同算 84%。",
  "site/src/parts/methods.Say.raw: Raw score": "净得分",
  "site/src/parts/methods.Say.raw_rule: Upvotes minus downvotes. The biggest pile goes on top.": "赞同数减反对数，谁多谁在上。",
  "site/src/parts/methods.Say.trial: Newcomer’s trial": "新回答试用",
  "site/src/parts/methods.Say.trial_rule: New answers queue at the top until {readers, plural, one {# person has} other {# people have}} read them. Then cautious approval takes over.": "新回答按先后排队置顶，直到有 {readers, plural, other {# 人}}读过，之后按保守赞同率排序。",
  "text: (what you haven't saved will be lost)": "（未保存的内容将会丢失）",
  "text: A change wasn't kept, because its item has been closed, replaced or removed.": "有一项更改未能保留，因为对应内容已被关闭、替换或删除。",
  "text: Dismiss": "关闭",
  "text: Enter the year in full.": "请输入完整的年份。",
  "text: Notifications": "通知",
  "text: Reload": "重新加载",
  "text: Something went wrong.": "出错了。",
  "text: That could be two numbers. Write {whole} or {decimal}.": "这可能是两个不同的数。请写成 {whole} 或 {decimal}。",
  "text: There's nothing at this address.": "这个地址没有内容。",
  "text: This browser is too old for this page, so parts of it may not work.": "浏览器版本过旧，页面的部分功能可能无法使用。",
  "text: This isn't valid.": "输入无效。",
  "text: This page did not load fully.": "页面没有完全加载。",
  "text: This page has changed, and your text may not have been saved. You had typed: “{text}”": "页面已变化，你的文字可能没有保存。你输入的是：“{text}”",
  "text: You typed {typed}, which this field would take for {value}.": "你输入的是 {typed}，此处会把它当作 {value}。"
}
