import ../probe
import ../rules/wording { Item }

pub view ItemLine(item: Item) {
  <p class="item" class.cited={probe.cites(item.number)}>
    <b>"{item.number} "</b>
    <span class="addresses">"{item.text} "</span>
    <i>"{item.note} "</i>
    <span class="amount">{item.amount}</span>
  </p>
}
