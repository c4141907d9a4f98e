// A paragraph whose words can change. It keeps room for the longest of them, so that a change
// doesn't push a control from under a finger.
pub view SteadyParagraph(words: Str, longest: Str, ...p) {
  <p data-longest={longest} ...><span>{words}</span></p>
}
