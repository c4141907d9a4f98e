// The day that the reader is experimenting with. The address follows it, so a reload keeps it.
import router
import ../rules/contest { Contest }
import ../rules/link { OpenDay }
import ../rules/setups { Setup }

var day = day_in_address()

pub live setup = @day.setup
pub live is_link_damaged = @day.is_link_damaged
pub live outcome = Contest(@setup)

pub fn load(next: Setup) { @day.change(next) }

pub fn query() -> Href { router.with_current_query("?day={link.write(@setup)}") }

fn day_in_address() -> OpenDay { OpenDay(router.query("day")) }

task update_address {
  restart on @day, router.url

  // Browsers limit how often an address may change, so this waits for a drag to rest.
  await sleep(300ms)
  if day_in_address() != @day { router.replace(query()) }
}
