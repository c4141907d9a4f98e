// A chapter's number, its title and the sentences that say what to do in it.
pub view Heading(number: Int, title: Str, lead: Str) {
  <header>
    <h2><span class="step" aria-hidden="true">"{number}"</span>{title}</h2>
    <p>{lead}</p>
  </header>
}
