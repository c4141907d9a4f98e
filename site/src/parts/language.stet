import icons { Icon }
import locale
import router

// A link to the page's other language, which keeps the reader's place.
pub view LanguageLink() {
  live is_chinese = locale.language() == "zh"
  live other = if @is_chinese { "en" } else { "zh" }

  <a class="button small" href={router.with_current_query("?lang={@other}")} lang={@other}>
    <Icon name={icons.globe}/>
    if @is_chinese {
      "English"
    } else {
      // These two characters are drawn, since an English reader may have no Chinese font.
      <svg class="characters" viewBox="0 0 38 18" role="img" aria-label="中文">
        <path d="M 2 12 V 5 H 16 V 12 M 2 11 H 16 M 9 1 V 17"/>
        <path d="M 28 1 l 1 2 M 21 4.5 H 37 M 33.5 5 Q 31 14 21 17 M 24.5 5 Q 27 14 37 17"/>
      </svg>
    }
  </a>
}
