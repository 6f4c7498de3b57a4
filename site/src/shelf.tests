// Nothing that she has written is lost without her knowing.
import json
import random
import test_tabs { css, open_tab, role }
import ./rules/helpers as rule_helpers { form_in_force }
import ./rules/samples { Sample }
import ./views/helpers {
  add_sample, delete_letter, is_stamped, listed, open_letter, open_saved, paper,
}

with test_tabs

test "a reload keeps a mistake just as it was typed" {
  tab = open_tab("/")
  tab.type("Block 1", "198.18.1.0/20")
  tab.reload()
  expect tab.value("Block 1") == "198.18.1.0/20" and is_stamped(tab)
}

test "a letter and the sample that she adds beside it both outlast a reload" {
  tab = open_tab("/")
  tab.type("Holder", "Tarn")
  add_sample(tab, :island)
  tab.reload()
  expect tab.value("Holder") == "Skerry Isles Wireless Co-op"
  open_letter(tab, 1)
  expect tab.value("Holder") == "Tarn"
}

test "adding a sample leaves her letter as she saved it" {
  set_time_limit(120s)
  tab = open_tab("/")
  match each(0..5) {
    0 => tab.type("Note on range 2", "x")
    1 => tab.type("Date of letter", "")
    2 => tab.type("Smallest in IPv6", "44")
    3 => tab.click("Remove range 1")
    else => tab.click("In force until revoked")
  }

  (hers, printed) = (tab.stored(:local, "letter"), paper(tab))
  tab.reload()
  for sample in Sample.all {
    add_sample(tab, sample)
    expect tab.stored(:local, "letter") == hers
  }

  expect tab.value("Holder") == ""
  open_letter(tab, 1)
  expect paper(tab) == printed
}

test "the letter can still be edited when it can't be saved" {
  tab = open_tab("/")
  tab.set_storage_full(true)
  tab.type("Holder", "Tarn Net")
  tab.type("Carrier", "Haul")
  expect tab.has_text(css("#clause-1"), "Tarn Net") and tab.has_text(css("#clause-2"), "Haul")
}

test "no letter leaves the list while nothing can be saved" {
  tab = open_tab("/")
  tab.set_storage_full(true)
  tab.type("Carrier", "Haul")
  add_sample(tab, :blank)
  tab.type("Carrier", "Tow")
  expect listed(tab) == ["Haul AVF-LOA-017 · 1 March 2027", "Tow No reference · 1 March 2027 Draft"]
  expect tab.is_visible(role(:alert))
}

test "she's told if the saved letter can't be read" {
  tab = open_tab("/")
  tab.store(:local, "letter", "not a letter")
  tab.reload()
  expect tab.has_text(css(".editor"), "Your saved letter couldn't be read")
}

test "a saved letter that can't be read is left alone, and she's told" {
  tab = open_tab("/")
  add_sample(tab, :island)
  tab.store_file("letters/damaged", "not a letter".bytes)
  tab.reload()
  expect tab.is_visible("Some saved letters couldn't be read, and aren't listed.")
  add_sample(tab, :blank)
  expect listed(tab).size == 3 and tab.stored_file("letters/damaged")?.text() == "not a letter"
}

test "adding a letter doesn't overwrite the first, even if this tab hasn't heard of it or read it" {
  tab = open_tab("/")
  (text, is_heard) = each((json.encode(form_in_force()), false), ("not a letter", true))
  tab.store(:local, "letter", text, is_heard: is_heard)
  tab.click("For another carrier")
  expect tab.stored(:local, "letter") == text and listed(tab).size == 2
}

// Whatever two tabs do to her letters, each ends up as a plain list says.
type Deed = rename | undo | duplicate | delete | open | reload

// Edits are the likeliest, so that there's often something to undo.
const deeds: List<Deed> = Deed.all + [:rename, :rename, :undo]

// Each letter is known by its carrier, and has the names that each tab's Undo would bring back.
data Kept { id: Int, carrier: Text = "", undos: List<List<Text>> = [[], []] }

test "nothing done to one letter, in either tab, changes or loses another" {
  set_time_limit(5m)

  // A session takes seconds, so there are a few long ones, and not hundreds that are generated.
  var dice = random.new(each(1, 2, 3, 4))
  tabs = [open_saved(form_in_force()), open_tab("/")]
  var model: List<Kept> = [Kept { id: -1, carrier: form_in_force().carrier.name }]
  var open_ids = [-1, -1]
  for id in 0..40 {
    side = dice.below(2)
    tab = tabs[side]
    at = model.find_where(it => it.id == open_ids[side]) else 0
    match deeds[dice.below(deeds.size)] {
      :rename => {
        tab.type("Carrier", "Carrier {id}")
        tab.focus("Try an announcement")
        model[at].undos[side].push(replace(edit model[at].carrier, "Carrier {id}"))
        model[at].undos[1 - side].clear()
      }
      :undo => if model[at].undos[side].pop() is some(carrier) {
        tab.click("Undo")
        model[at].carrier = carrier
        model[at].undos[1 - side].clear()
      } else {
        expect tab.is_disabled("Undo")
      }
      :duplicate => {
        tab.click("For another carrier")
        model.push(Kept { id })
        open_ids[side] = id
      }
      :delete => {
        delete_letter(tab)
        _ = model.remove(at)
        if model.is_empty() { model.push(Kept { id }) }
      }
      :open => {
        pick = dice.below(model.size)
        open_letter(tab, pick + 1)
        open_ids[side] = model[pick].id
      }
      :reload => {
        tab.reload()
        for edit kept in model { kept.undos[side].clear() }
      }
    }

    for which, shown in tabs {
      open = model.first_where(it => it.id == open_ids[which]) else model[0]
      expect shown.value("Carrier") == open.carrier
    }
  }

  rows = listed(open_tab("/"))
  expect rows.size == model.size
  for at, kept in model {
    expect rows[at].starts_with(if kept.carrier == "" { "No carrier " } else { "{kept.carrier} " })
  }
}
