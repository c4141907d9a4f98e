// A chapter's number, its title and the sentences that say what to do in it. If those can change,
// room is kept for the longest, so that the controls below them stay where they are.
pub view Heading(number: Int, title: Str, lead: Str, longest_lead: Str = "") {
  <header>
    <h2><span class="step" aria-hidden="true">"{number}"</span>{title}</h2>
    <p data-longest={longest_lead}><span>{lead}</span></p>
  </header>
}
