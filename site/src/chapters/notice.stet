// What the first screen says about the link that the reader came by.
import icons { Icon }
import messages
import ../lab/state

table Say | text: Literal? {
  damaged | `This link is damaged, so what you see is the story’s own day, not the one that was sent.`
}

Say is translated

pub view Notice() {
  if state.is_link_damaged {
    <div id="notice" class="alert warning" role="status">
      <Icon name={icons.unlink}/>
      <p>{say(:damaged)}</p>
    </div>
  }
}
