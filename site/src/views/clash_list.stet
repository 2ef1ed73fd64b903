// Says in words what each bolt in the score is, since a bolt shows that only to a mouse.
import ../matching/clashes { Meeting }
import ../state/couple

pub view ClashList(clashes: [Meeting]) {
  if clashes.is_empty() { return }

  <details class="clash-list">
    <summary>"List the clashes"</summary>
    <ol>
      for clash in clashes {
        <li>
          "A {clash.interval().title} costs {clash.points()}: "
          "note {clash.first.index + 1} of {couple.name_of(:first)} "
          "against note {clash.second.index + 1} of {couple.name_of(:second)}"
        </li>
      }
    </ol>
  </details>
}
