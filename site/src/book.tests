import test_tabs { css, open_tab, wait }
import ./helpers/hands { grab, sweep }
import ./helpers/screen { is_on, names, open_still, turned }

with test_tabs

test "the book has every scratch once" {
  expect syllabus.sorted_by(scratch => Int(scratch)) == Scratch.all
  expect open_tab("/").count(css(".tile")) == 12
}

test "choosing a scratch shows its definition, and the duck plays it" {
  tab = open_tab("/")
  tab.click("Chirp")
  expect tab.texts(css(".checklist"))
    == ["Push starts open 1 cut, counting a late close", "Pull starts closed no cuts is heard"]
  wait(1s)
  expect tab.is_visible("Stop the duck") and tab.count(css(".foot")) == 1
  wait(2500ms)
  expect names(tab) == ["Chirp ×3"]
  expect tab.is_visible("Let the duck play") and tab.count(css(".foot")) == 0
}

test "only three lessons say that a late close will do" {
  set_time_limit(120s)
  tab = open_tab("/")
  var saying_so = List<Scratch>()
  for scratch in syllabus {
    tab.click(words.title(scratch))
    if tab.has_text(css(".lesson p"), "A late close") { saying_so.push(scratch) }
  }

  expect saying_so == [Scratch.stab, Scratch.chirp, Scratch.transformer]
}

test "the drop's lesson offers the motor, and doesn't demand it" {
  tab = open_tab("/")
  tab.click("Drop")
  expect tab.has_text(css(".lesson p"), "the motor is the easy way, but a throw will do")
}

test "the duck leaves the motor and the fader as it found them" {
  tab = open_tab("/")
  tab.click("Motor")
  tab.click("Hold to play")
  tab.click("Baby")
  wait(1s)
  expect not is_on(tab, "Motor") and tab.texts(css(".knob")) == ["Open"]
  tab.click("Stop the duck")
  expect is_on(tab, "Motor") and tab.texts(css(".knob")) == ["Cut"]
  expect tab.count(css(".platter.held")) == 0
}

test "grabbing the record takes it from the duck" {
  tab = open_still()
  tab.click("Transformer")
  wait(1s)
  grab(tab, 90)
  caught_at = turned(tab)
  sweep(tab, [110])
  wait(2s)
  expect turned(tab) == caught_at + 20 and tab.texts(css(".knob")) == ["Open"]
}

test "choosing another scratch partway through drops the first" {
  tab = open_tab("/")
  tab.click("Crab")
  wait(700ms)
  tab.click("Drop")
  wait(3500ms)
  expect names(tab) == ["Drop", "Drop"] and not is_on(tab, "Motor")
}
