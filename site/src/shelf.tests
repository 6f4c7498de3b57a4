// Whatever two tabs do to her letters, each ends up as a plain list says.
import json
import random
import test_tabs { open_tab }
import ./rules/helpers as rule_helpers { form_in_force }
import ./views/helpers { delete_letter, listed, open_letter, open_saved }

with test_tabs

type Deed = rename | undo | duplicate | delete | open | reload

// Edits are the likeliest, so that there's often something to undo.
const deeds: List<Deed> = Deed.all + [:rename, :rename, :undo]

// Each letter is known by its carrier, and has the names that each tab's Undo would bring back.
data Kept { id: Int, carrier: Text = "", undos: List<List<Text>> = [[], []] }

test "nothing done to one letter, in either tab, changes or loses another" {
  set_time_limit(5m)

  // A session takes seconds, so there are a few long ones, and not hundreds that are generated.
  var dice = random.new(each(1, 2, 3, 4))
  tabs = [open_saved(form_in_force()), open_tab("/")]
  var model: List<Kept> = [Kept { id: -1, carrier: form_in_force().carrier.name }]
  var open_ids = [-1, -1]
  for id in 0..40 {
    side = dice.below(2)
    tab = tabs[side]
    at = model.find_where(it => it.id == open_ids[side]) else 0
    match deeds[dice.below(deeds.size)] {
      :rename => {
        tab.type("Carrier", "Carrier {id}")
        tab.focus("Try an announcement")
        model[at].undos[side].push(replace(edit model[at].carrier, "Carrier {id}"))
        model[at].undos[1 - side].clear()
      }
      :undo => if model[at].undos[side].pop() is some(carrier) {
        tab.click("Undo")
        model[at].carrier = carrier
        model[at].undos[1 - side].clear()
      } else {
        expect tab.is_disabled("Undo")
      }
      :duplicate => {
        tab.click("For another carrier")
        model.push(Kept { id })
        open_ids[side] = id
      }
      :delete => {
        delete_letter(tab)
        _ = model.remove(at)
        if model.is_empty() { model.push(Kept { id }) }
      }
      :open => {
        pick = dice.below(model.size)
        open_letter(tab, pick + 1)
        open_ids[side] = model[pick].id
      }
      :reload => {
        tab.reload()
        for edit kept in model { kept.undos[side].clear() }
      }
    }

    for which, shown in tabs {
      open = model.first_where(it => it.id == open_ids[which]) else model[0]
      expect shown.value("Carrier") == open.carrier
    }
  }

  rows = listed(open_tab("/"))
  expect rows.size == model.size
  for at, kept in model {
    expect rows[at].starts_with(if kept.carrier == "" { "No carrier " } else { "{kept.carrier} " })
  }
}

test "adding a letter doesn't overwrite the first, even if this tab hasn't heard of it or read it" {
  tab = open_tab("/")
  (text, is_heard) = each((json.encode(form_in_force()), false), ("not a letter", true))
  tab.store(:local, "letter", text, is_heard: is_heard)
  tab.click("For another carrier")
  expect tab.stored(:local, "letter") == text and listed(tab).size == 2
}
