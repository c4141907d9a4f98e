// What the first screen says about the link that the reader came by.
import browser
import icons { Icon }
import messages
import router
import ../lab/state
import ../rules/story
import ./guess

table Say | text: Literal? {
  damaged | `This link is damaged, so what you see is the story’s own day, not the one that was sent.`
  waiting | `A changed day is waiting in chapter 3. Rank the answers first, or skip ahead, which reveals their hidden quality.`
  skip    | `Go straight to chapter 3`
}

Say is translated

// A reload would return to where she was, which on a phone is below the notice. The router keeps
// undoing a plain scroll, but a link to the present address goes to the top, and adds no history.
task start_at_top {
  if router.query("day") is none or router.fragment() != "" { return }
  window.history.scroll_restoration = :manual
  router.push(Href.on_this_site(router.url) else return)
}

// `on.skip` is given the time of the press.
pub view Notice(on.skip: F64) {
  // The reader can't change the day before the qualities are revealed, so this one is the link's.
  live is_day_waiting = not guess.is_revealed and state.setup != story.setup

  if state.is_link_damaged {
    <div id="notice" class="alert warning" role="status">
      <Icon name={icons.unlink}/>
      <p>{say(:damaged)}</p>
    </div>
  } else if @is_day_waiting {
    <div id="notice" class="alert warning" role="status">
      <Icon name={icons.link}/>
      <div>
        <p>{say(:waiting)}</p>
        <button on.click={on.skip(event.time_stamp)}>
          {say(:skip)}<Icon name={icons.arrow_down}/>
        </button>
      </div>
    </div>
  }
}
