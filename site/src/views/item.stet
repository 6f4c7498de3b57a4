import ../rules/wording { Item }

pub view ItemLine(item: Item) {
  <p class="item">
    <b>"{item.number} "</b>
    <span class="addresses">"{item.text} "</span>
    <i>"{item.note} "</i>
    <span class="amount">{item.amount}</span>
  </p>
}
