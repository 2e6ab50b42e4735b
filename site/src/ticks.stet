// Showing circumstances, and ticking them.
import ../../share/themes { Theme }
import ../../src/circumstances { Circumstance }

// Lays out the circumstances under their headings. `box` draws each one's checkbox. A brief list
// has their meanings in tooltips.
pub view TickList(choices: [Circumstance], is_brief: Bool = false, box: view(Circumstance)) {
  <div class="themes">
    for theme in Theme.all {
      in_theme = choices.filter(it => it.wording.theme == theme)
      if in_theme.is_empty() { continue }
      <div role="group" aria-label={theme.label}>
        <p class="eyebrow">{theme.label}</p>
        for choice in in_theme {
          <div class="choice">
            <label data-tip={if is_brief { Text(choice.wording.meaning) }}>
              box(choice) {choice.wording.name}
            </label>
            if not is_brief { <small class="muted">{choice.wording.meaning}</small> }
          </div>
        }
      </div>
    }
  </div>
}

// Those in `marked` stand out.
pub view Tags(names: [Text], marked: [Text] = []) {
  <ul class="tags" aria-label="Circumstances">
    for name in names {
      <li>
        if marked.has(name) { <mark>{name}</mark> } else { <span>{name}</span> }
      </li>
    }
  </ul>
}
