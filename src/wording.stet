// The phrases that reports are made of.

import ./runbook { Fact, FactId, Source, TimeOfDay }
import ./state { Reading, UnmetNeed }

pub fn equation(facts: [Fact], fact: FactId, values: [Text]) -> Text {
  "{facts[fact].name} = {values.join(" or ")}"
}

pub fn readings(facts: [Fact], shown: [Reading]) -> Text {
  parts = shown.map(reading => {
    doubt = if reading.is_uncertain() { " (uncertain)" } else { "" }
    "{equation(facts, reading.fact, reading.values)}{doubt}"
  })

  parts.join(", ")
}

pub fn unmet_need(facts: [Fact], unmet: UnmetNeed) -> Text {
  need = unmet.need
  "Line {need.line} needs {equation(facts, need.fact, need.values)}, but {blame(unmet)}."
}

pub fn unrestored_fact(facts: [Fact], unmet: UnmetNeed) -> Text {
  need = unmet.need
  "Protected fact {facts[need.fact].name} started as {need.values.join(" or ")}, but {blame(unmet)}."
}

pub fn clock(time: TimeOfDay) -> Text { "{(time / 60).zero_pad(2)}:{(time % 60).zero_pad(2)}" }

fn blame(unmet: UnmetNeed) -> Text {
  culprits = unmet.culprits.map(held => "{held.value} ({origin(held.source)}, line {held.line})")
  "it {if unmet.is_certain { "is" } else { "may be" }} {culprits.join(" or ")}"
}

fn origin(source: Source) -> Text {
  match source {
    :start => "from the start"
    :check(number) => "checked by step {number}"
    :step(number) => "set by step {number}"
    :failure(number) => "left by the failure of step {number}"
    :rollback(number) => "set by the rollback of step {number}"
  }
}
