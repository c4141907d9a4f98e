import ./steady { SteadyParagraph }

// A chapter's number, its title and the sentences that say what to do in it. If those can change,
// give the longest too.
pub view Heading(number: Int, title: Str, lead: Str, longest_lead: Str = "") {
  <header>
    <h2><span class="step" aria-hidden="true">"{number}"</span>{title}</h2>
    <SteadyParagraph words={lead} longest={longest_lead}/>
  </header>
}
