import browser
import icons { Icon }
import locale
import router

const chinese_path = "/index.zh.html"

// The language to open in, given the address's path and `lang`, and the browser's first language.
// It's none if the choice is left to the host, and to what the device remembers.
fn opening_language(path: Str, lang: Str?, browser_language: Str) -> Text? {
  if lang is some(named) and named is "en" | "zh" { return named }
  if path == chinese_path { return "zh" }
  if browser_language.lower_ascii().cut('-').0 == "zh" { "zh" } else { none }
}

// A static host sends every browser the same document, so the page has to choose.
task choose_language {
  asked = address_asked_for()
  language = opening_language(asked.pathname, asked.search_params.get("lang"), navigator.language)
    else return
  if router.query("lang") != language { router.replace(address_in(language)) }
}

// The address as the reader gave it. Before the page starts, Stet takes out a `lang` that the
// device remembers, or sends an address that has none on to one with the remembered language.
fn address_asked_for() -> URL {
  loaded = window.performance.get_entries_by_type("navigation")
      .first()?.as<PerformanceNavigationTiming>()
    else return URL(window.location.href)
  if loaded.type == :navigate and document.referrer.starts_with("{window.origin}{chinese_path}") {
    // An open page at this path always has a `lang`, so a referrer with none was sent on.
    before = URL(document.referrer)
    if not before.search_params.has("lang") { return before }
  }

  URL(loaded.name)
}

fn address_in(language: Str) -> Href { router.with_current_query("?lang={language}") }

// A link to the page's other language, which keeps the reader's place and adds no step to the
// history.
pub view LanguageLink() {
  live is_chinese = locale.language() == "zh"
  live other = if @is_chinese { "en" } else { "zh" }

  <a
    class="button small"
    href={address_in(@other)}
    lang={@other}
    on.click={
      // With one of these keys held, the browser opens the link elsewhere.
      if event.ctrl or event.meta or event.shift or event.alt { return }
      event.prevent_default()
      router.replace(address_in(@other))
    }
  >
    <Icon name={icons.globe}/>
    if @is_chinese {
      "English"
    } else {
      // These two characters are drawn, since an English reader may have no Chinese font.
      <svg class="characters" viewBox="0 0 38 18" role="img" aria-label="中文">
        <path d="M 2 12 V 5 H 16 V 12 M 2 11 H 16 M 9 1 V 17"/>
        <path d="M 28 1 l 1 2 M 21 4.5 H 37 M 33.5 5 Q 31 14 21 17 M 24.5 5 Q 27 14 37 17"/>
      </svg>
    }
  </a>
}
