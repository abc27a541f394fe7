// How the page puts the game's facts into words.
import ./ice/weather { Kind }
import ./ladders/bridge { Bridge }
import ./ladders/icefall { Refusal }
import ./ladders/sag { Pack }
import ./ladders/site { Rig }
import ./season/base_camp { hours_to_collect }
import ./season/flag { Flag, Warning }
import ./season/keeper { Activity }
import ./season/order { Job }
import ./season/outlook { Fate, Outlook }
import ./season/prospect { Prospect }
import ./season/report { Marker, Work }
import ./season/season { Mishap }
import ./season/what_if { Objection }

pub fn loads(count: Int) -> Str {
  if count == 1 { "load" } else { "loads" }
}

pub fn hours(count: Int) -> Text {
  if count == 0 { "<1 h" } else { "{count} h" }
}

fn meters(centimeters: Int) -> Text { "{(F64(centimeters) / 100.0).to_fixed(1)} m" }

pub fn snow(kilograms: Int) -> Text {
  if kilograms == 0 { "No snow" } else { "{kilograms} kg of snow" }
}

table rig(kind: Rig) -> Str {
  :single => "One ladder"
  :lashed => "Two lashed ladders"
}

pub table storm(kind: Kind) -> Str {
  :snowfall => "Snowfall"
  :gale     => "Gale"
}

pub table job(kind: Job) -> Str {
  :lay     => "Lay"
  :reseat  => "Reseat"
  :lash    => "Lash on a second"
  :salvage => "Salvage"
  :sweep   => "Sweep"
}

pub const collect = "Have it collected"
pub const cancel = "Cancel the order"

pub table activity(doing: Activity) -> Str {
  :resting            => "The keeper awaits orders"
  :fetching           => "The keeper is fetching more"
  :stowing            => "The keeper is storing some first"
  :walking            => "The keeper is on the way"
  :working(_)         => "The keeper is at work"
  :waiting_for_porter => "The keeper waits for a porter"
  :waiting_out_gale   => "The keeper waits out the gale"
}

table bearing(heaviest: Pack?) -> Str {
  some(:heavy)  => "bears everyone"
  some(:medium) => "no heavy packs"
  some(:light)  => "light packs only"
  none          => "nobody can cross"
}

pub fn bearing_in_gale(heaviest: Pack?) -> Text { "In a gale: {bearing(heaviest)}" }

fn fate(foreseen: Fate) -> Text {
  match foreseen {
    :lasts => "No slip in sight"
    :slips(count) => "Slips in {hours(count)}"
    :meets_rubble(count) => "Sinks into the rubble in {hours(count)}"
  }
}

pub fn title(kind: Rig, foreseen: Outlook, is_laid: Bool) -> Text {
  :resting(span, _, _) = foreseen else return "{rig(kind)}, loose"
  "{rig(kind)} {if is_laid { "over" } else { "would span" }} {meters(span)}"
}

pub fn outlook(foreseen: Outlook) -> Text {
  match foreseen {
    :loose(count) => "Lost in {hours(count)}"
    :resting(_, heaviest, end) => "{fate(end)} · {bearing(heaviest)}"
  }
}

// What a job would leave. Only a sweep leaves a ladder loose, and only a salvage leaves none.
pub fn outcome(after: Outlook?) -> Text {
  match after {
    some(:loose(_)) => "It would still be loose"
    some(resting) => outlook(resting)
    none => "Take it up, to use somewhere else"
  }
}

// Rounding up keeps a sag that's past the limit from seeming to be within it.
fn centimeters(millimeters: Int) -> Int { millimeters.ceil_div(10) }

pub fn sag(millimeters: Int) -> Text { "{centimeters(millimeters)} cm" }
pub fn sag_limit(limit: Int) -> Text { "Sag under each pack. The limit is {sag(limit)}." }

pub fn worst_sag(millimeters: Int, limit: Int) -> Text {
  "sags up to {centimeters(millimeters)} of {sag(limit)}"
}

pub const held_up_by_gale = "Only a sweep is done before the gale ends."

pub fn held_up_by_porter(occupied: Bridge) -> Text {
  exception = if occupied.snow > 0 { ", except to sweep" } else { "" }
  "A porter is on it. The keeper will wait until it's clear{exception}."
}

pub fn marker(place: Marker) -> Text {
  blocks = "{place.gap.first}–{place.gap.second}"
  match place.standing {
    :open(true) => "Suggested gap {blocks}"
    :open(false) => "Gap {blocks}"
    :bridged(_, _) => "Ladder {blocks}"
  }
}

pub fn flag(shown: Flag) -> Text {
  [shown.warning.map(warning), shown.work.map(work)].filter_map(part => copy part).join(" · ")
}

fn warning(given: Warning) -> Text {
  match given {
    :lost_in(count) => "lost in {hours(count)}"
    :loose_in(count) => "loose in {hours(count)}"
    :sagging => "sagging"
    :off_route => "off route"
  }
}

fn work(due: Work) -> Text {
  match due {
    :wanted(order) => order.job.name
    :being_collected => "being collected"
  }
}

pub fn break_away(count: Int) -> Text { "breaks away in {hours(count)}" }
pub fn cut_off(porters: Int) -> Text { "{porters} cut off" }

pub fn collection(prospect: Prospect, is_again: Bool) -> Text {
  usual = hours(hours_to_collect)
  outcome = match prospect {
    :on_time if is_again => return "Asking again starts a fresh {usual}"
    :on_time => "Base camp takes {usual} to come for it"
    :after_gale(count) => "Base camp would wait for the gale, and take it in {hours(count)}"
    :lost_first => "It would be lost before base camp could take it"
    :season_ends_first => "The season would end before base camp could take it"
  }

  if is_again { "If you ask again, {outcome.lower_ascii()}" } else { outcome }
}

table refusal(reason: Refusal) -> Str {
  :occupied        => "A porter is on that ladder."
  :no_ladder_there => "That ladder has gone."
  :already_bridged => "That gap has a ladder already."
  :no_foothold     => "It wouldn't rest on ice at both ends."
  :bears_nobody    => "Nobody could cross a ladder there."
  :none_in_hand    => "Too few spare ladders. Salvage some first."
  :hands_full      => "The keeper can't carry any more."
  :no_snow         => "There's no snow on that ladder."
  :gale            => "No ladder can be laid or lifted in a gale."
}

pub const off_moraine = "Base camp only collects a ladder with an end on the moraine."

pub table objection(reason: Objection) -> Str {
  :refused(why)      => refusal(why)
  :not_yet_collected => "Base camp is bringing the ladders for that. Wait for them."
}

pub fn mishap(what: Mishap) -> Text {
  match what {
    :came_loose => "A ladder has come loose!"
    :lost(ladders) => "The glacier has taken {ladders.with_noun("ladder", "ladders")}."
    :gave_up(reason) => "The keeper dropped an order. {refusal(reason)}"
    :collection_dropped => "The collection was dropped. That ladder has gone."
  }
}
