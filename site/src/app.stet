must be proved  // README.md calls these rules proved, so no claim may slip to being only tested.

import browser
import messages
import ./chapters/closing { Closing }
import ./chapters/guess { Guess }
import ./chapters/luck { Luck }
import ./chapters/notice { Notice }
import ./chapters/playback
import ./chapters/replay { Replay }
import ./chapters/watch { Watch }
import ./parts/language { LanguageLink }
import ./parts/presses { GuardedMain }
import ./parts/steamers { Steamers }

// Nothing calls these, but `must be proved` covers only the files that the page imports.
import ./rules/claims/hidden_quality
import ./rules/claims/moderator
import ./rules/claims/one_vote
import ./rules/claims/same_visitors
import ./rules/claims/true_verdict

table Say | text: Literal? {
  title   | `The First Answer Wins`
  lead    | `Chinese forums call it “grabbing the sofa”: reply first, and you get the best seat on the page. Here is how a middling answer keeps that seat all day, and what it takes to get a better one seen.`
}

Say is translated

view Page() at "/" { <Story/> }

// A static host also serves each document by its file's name. Links within the page change only the
// query, since a new path would start the view over, and some hosts have nothing at "/".
view EnglishFile() at "/index.html" { <Story/> }
view ChineseFile() at "/index.zh.html" { <Story/> }

view Story() {
  <title>{say(:title)}</title>
  <GuardedMain class="story">
    <div class="opening">
      <header>
        <LanguageLink/>
        <h1>{say(:title)}</h1>
        <p>{say(:lead)}</p>
        <Notice on.skip={skip_to_replay(value)}/>
        <Steamers/>
      </header>
      <Guess on.next={start_watching()}/>
    </div>
    if guess.is_revealed {
      <Watch/>
      <Replay/>
      <Luck/>
      <Closing/>
    }
  </GuardedMain>
}

fn start_watching() {
  Window.scroll_to("watch")
  playback.play()
}

fn skip_to_replay(pressed_at: F64) {
  guess.skip()
  Window.focus("replay")
  Window.scroll_to("replay")

  // A control is now where the button was, and the second half of a double tap mustn't work it.
  presses.ignore_second_tap(pressed_at)
}
