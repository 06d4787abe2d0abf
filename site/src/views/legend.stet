// A key to the map under the staff. The editions' names are typed straight into it.
import ../rules/tracks { Edition }
import ../state/desk
import ./marks { ImpliedIcon }

pub view Legend() {
  <section>
    <h2>"Reading the map"</h2>
    <ul>
      for edition in Edition.all {
        <li class="from-{edition.name}">
          <span class="ring">{edition.letter}</span>
          <input
            aria-label="Name of edition {edition.letter}"
            placeholder="Name of edition {edition.letter}"
            value={if edition == :a { desk.passage.name_of_a } else { desk.passage.name_of_b }}
            on.input={desk.change(it => it.rename(edition, value), field: edition.name)}
          />
        </li>
      }
      <li class="from-both"><span class="ring"></span>"Same finger in both, so cross freely"</li>
      <li class="from-both">
        <span class="ring implied"></span>
        "Implied, not printed. If only half is dotted, the other edition prints it."
      </li>
      <li>
        <span class="sample"><ImpliedIcon/></span>"An implied finger above the staff. It’s a guess."
      </li>
      <li><span class="smooth"></span>"A smooth place to cross"</li>
      <li><span class="effortful"></span>"A place to cross with some effort"</li>
      <li><span class="route"></span>"The combined fingering"</li>
      <li class="from-a"><span class="ring pinned"></span>"Pinned. Click any finger to pin it."</li>
    </ul>
  </section>
}
