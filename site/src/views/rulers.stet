// Each block that's held, drawn as a ruler that's hatched where permission stops.
import ../probe
import ../rules/clause { Clause, FixedClause }
import ../rules/grant { Grant }
import ../rules/items { held_items }
import ../rules/letter { Letter }
import ../rules/notation { address_text, prefix_text }
import ../rules/prefix { Prefix }
import ../rules/ruler { Stretch, divisions, is_readable, place, stretches, supplement }
import ./figures { Figures }
import ./item { ItemLine }

table Shading | class: Literal | meaning: Str            | clause: FixedClause {
  plain       | "permitted"    | "May be announced"      | :prefixes
  hatched     | "withheld"     | "Withheld"              | :withheld
  crossed     | "too-small"    | "Too small to announce" | :smallest
}

// How a stretch is shaded, and the number of the item that it's labeled with.
fn marking(stretch: Stretch) -> (Shading, Text) {
  match stretch.ruling {
    :permitted(entry) => (:plain, Clause.prefixes.item(entry))
    :too_small(entry) => (:crossed, Clause.prefixes.item(entry))
    :withheld(range) => (:hatched, Clause.withheld.item(range))
    :not_held => panic("a ruler only shows what's held")
  }
}

pub view Rulers(letter: Letter) {
  grant = letter.grant

  for at, item in held_items(letter) {
    block = grant.held[at]
    below = supplement(grant, block)
    <figure id="block-{at + 1}">
      <ItemLine item={item}/>
      <Ruler grant={grant} area={block}/>
      for order, detail in below.details key order {
        <Detail grant={grant} block={block} area={detail}/>
      }
      if not below.too_thin.is_empty() {
        numbers = below.too_thin.map(entry => Clause.prefixes.item(entry)).join(", ")
        <p class="too-thin">"Also permitted, but too thin to draw: {numbers}."</p>
      }
    </figure>
  }

  if not grant.held.is_empty() { <Legend/> }
}

view Ruler(grant: Grant, area: Prefix) {
  <div class="ruler" role="group" aria-label="Ruler of {prefix_text(area)}">
    <div class="bar">
      for at, stretch in stretches(grant, area) key at {
        <StretchBox stretch={stretch} area={area}/>
      }
      if probe.verdict is some(verdict) and verdict.route.overlaps(area) {
        <Marker route={verdict.route} area={area}/>
      }
    </div>
    <Scale area={area}/>
  </div>
}

view StretchBox(stretch: Stretch, area: Prefix) {
  (shading, number) = marking(stretch)
  spot = place(stretch.part, area)

  // It's left out of the tab order, since a ruler can have hundreds and any route can be typed.
  <button
    tabindex="-1"
    aria-label="Try {prefix_text(stretch.route)}"
    on.click={probe.set_route(prefix_text(stretch.route))}
    class="plain stretch {shading.class}"
    style.left="{spot.start.round_to(3)}%"
    style.width="{spot.width.round_to(3)}%"
    data-tip="{number} · {prefix_text(stretch.route)} · {shading.meaning}"
  >
    if is_readable(stretch.part, area) { <Label number={number} stretch={stretch}/> }
  </button>
}

view Label(number: Str, stretch: Stretch) {
  size = "{if stretch.route == stretch.part { "" } else { "part of " }}/{stretch.route.length()}"

  <i class="stand-in" data-number={number} data-size={size}></i>
  <span class="spare"><span class="label"><b>{number}</b>" {size}"</span></span>
}

view Marker(route: Prefix, area: Prefix) {
  spot = place(route, area)

  <div
    class="marker"
    style.left="{spot.start.round_to(3)}%"
    style.width="{spot.width.round_to(3)}%"
  ></div>
}

// Each quarter is labeled with the address that it starts at.
view Scale(area: Prefix) {
  <div class="scale">
    for at, quarter in divisions(area, 2) key at {
      <div class="quarter">
        for tick in 0..divisions(quarter, 3).size key tick { <i></i> }
        <span><Figures text={address_text(quarter.first())}/></span>
      </div>
    }
  </div>
}

// A fan runs from the area's place in the block to a ruler of its own.
view Detail(grant: Grant, block: Prefix, area: Prefix) {
  spot = place(area, block)

  <div class="detail">
    <svg viewBox="0 0 100 10" preserveAspectRatio="none" aria-hidden="true">
      <polygon points="{spot.start},0 {spot.start + spot.width},0 95,10 5,10"/>
    </svg>
    <Ruler grant={grant} area={area}/>
    <p><Figures text={prefix_text(area)}/>", enlarged"</p>
  </div>
}

view Legend() {
  <ul class="legend">
    for shading in Shading.all {
      <li><i class={shading.class}></i>"{shading.meaning} (clause {shading.clause.number()})"</li>
    }
  </ul>
}
