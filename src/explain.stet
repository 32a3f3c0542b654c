// Says why a clock did what it did in a period, where the cited clause alone doesn't.
import printf
import unicode
import ./billing { Account }
import ./clocks { Entry, Period }
import ./contract { Excuse, Party }
import ./port_log { PortLog }
import ./port_time { Minute, short_text }
import ./ruling { Ground, Standing, standing, stoppage_standing, whole_minute }

// What a panel has room for at 80 by 24. That's a line for each of the three exceptions, and two
// for each of the four reasons that a stoppage can have.
const max_lines = 11

// Returns at most `max_lines` lines, for a panel that is `columns` wide inside.
pub fn notes(
  account: Account,
  log: PortLog,
  period: Period,
  party: Party,
  columns: Int,
) -> List<Text> {
  entry = period.entry(party)
  if entry.phase == :not_started {
    return [
      when("Notice is good", account.notice_good),
      when("Clock starts", account.setting.start),
    ]
  }

  var lines = List<Text>()
  for excuse in Excuse.all {
    found = standing(excuse, account.setting.stance.reading, period.facts, entry.phase)
    if reason_for(:clause(:exception(excuse)), found, entry) is some(reason) {
      lines.push("{subject(excuse)}: {reason}")
    }
  }

  var named = List<Text>(), names_by_reason = Map<Text, List<Text>>()
  for position in period.facts.stoppages {
    found = stoppage_standing(account.setting.stance.views, position, entry.phase)
    reason = reason_for(:stoppage(position), found, entry) else continue
    name = printf.replace_control_chars(log.stoppage(position).name)
    named.append(note_lines(name, reason, columns))
    names_by_reason.get_or_insert(reason, []).push(name)
  }

  if lines.size + named.size <= max_lines { return lines + named }

  // There's no room to name them all, so those that share a reason are counted.
  for reason, names in names_by_reason {
    group = if names.size == 1 { names[0] } else { "{names.size} stoppages" }
    lines.append(note_lines(group, reason, columns))
  }

  lines
}

// Returns none for an exception that didn't happen, or that simply applies.
fn reason_for(ground: Ground, found: Standing, entry: Entry) -> Str? {
  match found {
    :absent => none
    :worked => "worked, so not excused"
    :before_loading => "not excused before loading"
    :lapsed => "not excused on demurrage"
    :in_force(share) if share == whole_minute => "never excused"
    :in_force(_) if entry.ruling.ground != ground => "overlaps, not excused twice"
    :in_force(_) if entry.phase == :on_demurrage => "still applies on demurrage"
    :in_force(_) => none
  }
}

// A name that would push its reason out of the panel gets a line of its own.
fn note_lines(name: Str, reason: Str, columns: Int) -> List<Text> {
  line = "{name}: {reason}"
  if unicode.display_width(line) <= columns { [line] } else { ["{name}:", "  {reason}"] }
}

fn when(event: Str, time: Minute?) -> Text {
  if time is some(minute) { "{event}: {short_text(minute)}" } else { "{event}: not in this stay" }
}

table subject(excuse: Excuse) -> Str {
  :holidays => "Day off"
  :rain     => "Rain"
  :cranes   => "Cranes"
}
