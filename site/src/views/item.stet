import ../probe
import ../rules/items { Item }
import ./figures { Figures }

pub view ItemLine(item: Item) {
  <p class="item" class.cited={probe.cites(item.number)}>
    <b>"{item.number} "</b>
    <span class="addresses"><Figures text={item.text}/>" "</span>
    <i>"{item.note} "</i>
    <span class="amount"><Figures text={item.amount}/></span>
  </p>
}
