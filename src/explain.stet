// Says why a clock did what it did in a period, where the cited clause alone doesn't.
import ./clocks { Period }
import ./contract { Excuse, Party }
import ./port_time { Minute, short_text }
import ./ruling { standing, whole_minute }
import ./statement { Account }

// Returns at most three short lines.
pub fn notes(account: Account, period: Period, party: Party) -> List<Text> {
  entry = period.entry(party)
  if entry.phase == :not_started {
    return [
      when("Notice is good", account.notice_good),
      when("Clock starts", account.setting.start),
    ]
  }

  var lines = List<Text>()
  for excuse in Excuse.all {
    is_cited = entry.ruling.ground == :clause(:exception(excuse))
    note = match standing(excuse, account.setting.reading, period.facts, entry.phase) {
      :absent => continue
      :worked => "worked, so not excused"
      :before_loading => "not excused before loading"
      :lapsed => "not excused on demurrage"
      :in_force(share) if share == whole_minute => "never excused"
      :in_force(_) if not is_cited => "overlaps, not excused twice"
      :in_force(_) if entry.phase == :on_demurrage => "still applies on demurrage"
      :in_force(_) => continue
    }

    lines.push("{subject(excuse)}: {note}")
  }

  lines
}

fn when(event: Str, time: Minute?) -> Text {
  if time is some(minute) { "{event}: {short_text(minute)}" } else { "{event}: not in this stay" }
}

table subject(excuse: Excuse) -> Str {
  :holidays => "Day off"
  :rain     => "Rain"
  :cranes   => "Cranes"
}
