// The question, its five answers and their authors, as every chapter shows them.
import icons { Icon }
import messages
import ../rules/tally { AnswerId, Tally }

table Say       | text: Literal? {
  asked         | `Asked at 08:00 on New Year’s Eve`
  question      | `Why do my dumplings burst in the pot?`
  ah_fei        | `Ah Fei`
  bao           | `Little Bao`
  chen          | `Teacher Chen`
  ding          | `Auntie Ding`
  ermao         | `Ermao`
  ah_fei_answer | `First! Salt the water. My mum always does.`
  bao_answer    | `Stir them, so they don’t stick to the bottom.`
  chen_answer   | `A rolling boil tears them. Add cold water each time it rises.`
  ding_answer   | `Wet filling and trapped air. Wring the cabbage, press the air out, then simmer.`
  ermao_answer  | `Call it meatball soup. Problem solved.`
  upvotes       | `Upvotes`
  downvotes     | `Downvotes`
}

Say is translated

const names: List<Say> = [:ah_fei, :bao, :chen, :ding, :ermao]
const answers: List<Say> = [:ah_fei_answer, :bao_answer, :chen_answer, :ding_answer, :ermao_answer]

pub fn name(answer: AnswerId) -> Text { say(names[answer]) }

pub fn words(answer: AnswerId) -> Text { say(answers[answer]) }

pub view Question() {
  <hgroup>
    <p>{say(:asked)}</p>
    <h3>{say(:question)}</h3>
  </hgroup>
}

pub view Badge(answer: AnswerId) {
  <span class="initial author-{answer}" aria-hidden="true">"{Char("ABCDE"[answer])}"</span>
}

pub view Votes(tally: Tally) {
  <span class="votes">
    <span class="up"><Icon name={icons.thumbs_up} aria-label={say(:upvotes)}/>"{tally.up}"</span>
    <span class="down">
      <Icon name={icons.thumbs_down} aria-label={say(:downvotes)}/>"{tally.down}"
    </span>
  </span>
}
