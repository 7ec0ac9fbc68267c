// An entry's ancestors, drawn from its parents on the left to its great-grandparents on the right.
import ../gardener
import ../reader
import ../rules/entries { Entry, Relative }
import ../words/records
import ./portrait { Portrait }

const generations = ["Parents", "Grandparents", "Great-grandparents"]

pub view Pedigree(entry: Entry) {
  if entry.birth is none {
    <p class="pedigree muted">{records.parents(entry, gardener.nicknames)}</p>
  } else {
    <div class="pedigree">
      <div class="generations" aria-hidden="true">
        for title in generations { <small>{title}</small> }
      </div>
      <Parents of={entry} depth={1}/>
    </div>
  }
}

view Parents(of: Entry, depth: Int) {
  if of.birth is some(birth) {
    (mother, father) = entries.parents_of(birth)
    name = gardener.nicknames.name_of(of.name())
    <ul class="depth-{depth}" aria-label="Parents of {name.as_typed()}">
      <Ancestor relative={mother} part="Mother" depth={depth}/>
      <Ancestor relative={father} part="Father" depth={depth}/>
    </ul>
  } else if of.id is :kernel(_) {
    <ul class="depth-{depth}"><li><small class="untold">{records.not_recorded}</small></li></ul>
  }
}

view Ancestor(relative: Relative, part: Str, depth: Int) {
  <li>
    <RelativeCard relative={relative} part={part}/>
    if depth < generations.size and reader.entry_of(relative) is some(entry) {
      <Parents of={entry} depth={depth + 1}/>
    }
  </li>
}

// A portrait and a name, which open their entry if they have one.
pub view RelativeCard(relative: Relative, part: Str? = none) {
  if reader.entry_of(relative) is some(entry) {
    <button class="plain relative" on.click={reader.open(entry.id)}>
      <Portrait name={relative.name} kernel={entry.birth?.kernel}/>
      <Caption relative={relative} part={part}/>
    </button>
  } else {
    <div class="relative unlinked">
      <Portrait name={relative.name} kernel={none}/>
      <Caption relative={relative} part={part}/>
    </div>
  }
}

view Caption(relative: Relative, part: Str?) {
  <span>
    if part is some(word) { <small>"{word} "</small> }
    <b>"{relative.title(gardener.nicknames)}"</b>
  </span>
}
