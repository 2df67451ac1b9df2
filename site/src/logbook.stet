// The figures and the explanations below the scene.
import fields
import extra/data_table
import ./census { Colony }
import ./larder { bequest_reach }
import ./species { crumbs_a_flake }
import ./stars { crawling_range, shortest_home }
import ./visit

data Row { name: Text, age: Int, height: Int, polyps: Int, branches: Int, flakes: Int, stars: Int }
Row is fields.Fields

pub view Logbook() {
  <div class="logbook" id="logbook">
    <Colonies/>
    <SnowAccount/>
    <FieldGuide/>
  </div>
}

fn row_of(colony: Colony) -> Row {
  Row {
    name: colony.name(),
    age: colony.age_in_years,
    height: (colony.height + 5) / 10,
    polyps: colony.polyps,
    branches: colony.branches,
    flakes: (colony.recent_crumbs + crumbs_a_flake / 2) / crumbs_a_flake,
    stars: colony.stars,
  }
}

view Colonies() {
  live columns = [
    data_table.column("name", "Colony"),
    data_table.column("age", "Years old", numeric: true),
    data_table.column("height", "Height (cm)", numeric: true),
    data_table.column("polyps", "Polyps", numeric: true),
    data_table.column("branches", "Branches", numeric: true),
    data_table.column("flakes", "Recent catch", numeric: true),
    data_table.column("stars", "Brittle stars", numeric: true),
  ]
  live table = data_table.table(visit.colonies.map(row_of), row => row.name, @columns)
  live polyps_cut = visit.sea.reef.coral.cut_away.polyps

  <section>
    <h2>"The colonies"</h2>
    <data_table.Table
      table={@table}
      label="Colonies"
      empty="Nothing lives here yet. Settle a larva to begin."
    />
    <p class="pruned">"{@polyps_cut.with_noun("polyp", "polyps")} cut away on this seabed."</p>
  </section>
}

view SnowAccount() {
  live snow = visit.sea.reef.snow
  live fates = [
    ("Caught", @snow.caught),
    ("Settled", @snow.settled),
    ("Carried away", @snow.departed),
    ("Still falling", @snow.drifting.size),
  ]

  <section>
    <h2>"What became of {@snow.fallen.with_noun("flake", "flakes")}"</h2>
    <div class="fates" aria-hidden="true">
      for i, (_, count) in @fates key i { <i style.flex-grow={count}></i> }
    </div>
    <dl>
      for i, (fate, count) in @fates key i {
        <div><dt>{fate}</dt><dd>{count.with_commas()}</dd></div>
      }
    </dl>
  </section>
}

view FieldGuide() {
  <section class="guide">
    <article>
      <h2>"Marine snow"</h2>
      <p>
        "No sunlight reaches this deep, so all the food falls from above as tiny scraps. Each flake "
        "is caught once, settles or leaves the scene. Whatever one twig catches never reaches those "
        "behind it, so a grown fan leaves a hungry shadow."
      </p>
    </article>
    <article>
      <h2>"Polyps"</h2>
      <p>
        "Each polyp is one small mouth. It shares its catch with the polyps that it's joined to, and "
        "buds into free space once it has saved enough. Buds cost more far from the foot. Keep the "
        "current running one way, and a fan grows out to meet it."
      </p>
    </article>
    <article>
      <h2>"Brittle stars"</h2>
      <p>
        "They come once there's enough coral. Every few years, each looks over the free branches of "
        "{shortest_home} polyps or more, on colonies within {crawling_range / 10} cm. It chooses the "
        "one with the best recent catch, which is about the last two years' flakes."
      </p>
    </article>
    <article>
      <h2>"Pruning"</h2>
      <p>
        "A cut takes one polyp and all that grew from it. Their savings are split equally among that "
        "colony's polyps within {bequest_reach / 10} cm of the cut, so a hard prune brings a flush of "
        "shoots. Snow then reaches what was in their shadow, and the rest grows into the gap. "
        "Cutting a colony's foot passes no food on, but gives back a larva. A star on the piece drops "
        "to the seabed, and one whose perch has gone, or whose branch is left too short, chooses again."
      </p>
    </article>
  </section>
}
