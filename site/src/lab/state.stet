// The day that the reader is experimenting with. The address follows it, so a reload keeps it.
import router
import ../rules/contest { Contest, Setup }
import ../rules/link
import ../rules/story
import ../rules/tally { AnswerId, Minute }

pub var setup = setup_in_address()

pub live outcome = Contest(@setup)

pub fn load(next: Setup) { @setup = next }

pub fn move_arrival(answer: AnswerId, posted: Minute) { @setup.answers[answer].posted = posted }

pub fn address() -> Href { router.with_current_query("/?day={link.write(@setup)}") }

fn setup_in_address() -> Setup { link.parse(router.query("day") else "") else story.setup }

task update_address {
  restart on @setup, router.url

  // Browsers limit how often an address may change, so this waits for a drag to rest.
  await sleep(300ms)
  if setup_in_address() != @setup { router.replace(address()) }
}
