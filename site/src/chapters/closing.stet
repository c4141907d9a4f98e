// What to take away, what the model leaves out, and a link to pass on.
import browser
import icons { Icon }
import messages
import widgets/toasts
import ../lab/state

table Say         | text: Literal? {
  title           | `What to tell Auntie Ding`
  raw_title       | `A score counts seats as well as merit`
  raw_lesson      | `An answer can only win votes from people who reach it. A low score on a late answer often means unread, and not unloved.`
  cautious_title  | `A rate lets her climb, slowly`
  cautious_lesson | `Judged by her share of upvotes, she needn’t match Ah Fei’s pile. But she still has to gather the evidence from the bottom of the page.`
  trial_title     | `A trial buys the evidence`
  trial_lesson    | `A short spell on top soon finds a good answer. Poor ones get their turn too, so long trials can cost more than they find.`
  copy_link       | `Copy a link to your version of the day`
  copied          | `The link is copied.`
  not_copied      | `This browser wouldn’t copy it. The address bar has the same link.`
  limits          | `This is a model, and its people are made up. Its visitors vote honestly, aren’t swayed by the votes they see, and give up regardless of what they’ve read. Cautious approval is the lower end of Wilson’s 95% interval.`
}

Say is translated

action copy_link() {
  skip if running

  if await Clipboard.write("{window.origin}{window.location.pathname}{state.query()}") {
    toasts.show(say(:copied), kind: :success)
  } else {
    toasts.show(say(:not_copied), kind: :warning)
  }
}

pub view Closing() {
  <section>
    <h2>{say(:title)}</h2>
    <div class="lessons">
      <div><h3>{say(:raw_title)}</h3><p>{say(:raw_lesson)}</p></div>
      <div><h3>{say(:cautious_title)}</h3><p>{say(:cautious_lesson)}</p></div>
      <div><h3>{say(:trial_title)}</h3><p>{say(:trial_lesson)}</p></div>
    </div>
    <footer>
      <button on.click={copy_link()}><Icon name={icons.link}/>{say(:copy_link)}</button>
      <small class="muted">{say(:limits)}</small>
    </footer>
    <toasts.ToastList/>
  </section>
}
