// When searches are run.
import time { TimeOfDay }

pub data Nights { mail_at: TimeOfDay }  // in UTC

pub fn Nights.next_after(self, moment: Moment) -> Moment {
  require moment.seconds() <= 253_402_300_799  // the end of the year 9999
  require moment >= Moment.epoch()

  // No night is skipped, and none comes twice.
  claim moment < result and result - moment <= 24h
  claim result.ms() % 86_400_000 == @mail_at.ms_since_midnight()

  today = moment.round_down(24h) + Duration.from_ms(@mail_at.ms_since_midnight())
  if today > moment { today } else { today + 24h }
}
