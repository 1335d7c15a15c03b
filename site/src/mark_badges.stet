// How the marks on places and things are shown. An ordinary place or an unmarked thing has none.
import icons { Icon }
import ../../share/entries { Mark, PlaceKind }

pub view MarkBadge(mark: Mark) {
  if mark is not :unmarked { <Badge is_cold={mark is :cold} words={mark.label}/> }
}

pub view KindBadge(kind: PlaceKind) {
  if kind is not :ordinary { <Badge is_cold={kind is :cold} words={kind.label}/> }
}

view Badge(is_cold: Bool, words: Str) {
  <span class="mark" class.cold={is_cold}>
    <Icon name={if is_cold { icons.snowflake } else { icons.lock }}/>{words}
  </span>
}
