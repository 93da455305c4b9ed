#!/bin/sh
# Plays in the courts of the built game, from a first refusal to the pump.
set -eu
. "$(dirname "$0")/helpers.sh"

story "Each refusal says why"
plays refusals \
  'offer\noffer E\noffer Z\noffer Almond\noffer to a1\noffer her\na5\nb5\nw\ngate\nundo\nn\nundo 0\n\n' 4
leaves_only

story "One roll sets off another"
plays one_roll_sets_off_another 'e6 offer F\nl2 offer C\nhint\n' 21
leaves_only

# The chronicle of jam 4, up to the offer that clears the way to Her Majesty.
first_court='h2\noffer E\nk4\noffer C\nj4\noffer F\ngate\n'
second_court='b1\noffer B\nd4\noffer D\nj2\noffer E\ng4\noffer A\ngate\n'
third_court='b6\noffer A\na6\noffer A\nd4\noffer G\nf7\noffer C\nb2\noffer F\n'
way_cleared="jam 4\n$first_court$second_court$third_court"

story "Her Majesty takes the last date, and then the journey is over"
given pump "${way_cleared}gate\n"
plays pump_with_a_date \
  'e\ngate\noffer a\nhint\noffer her majesty a date\nw\noffer\nhint\nlook\n' --resume pump
holds pump "${way_cleared}gate\noffer majesty\n"
leaves_only pump

story "Her Majesty gives no fuel for an empty hand, and a restart gives the date back"
given poor "${way_cleared}i1\noffer E\ngate\n"
plays pump_without_a_date 'offer\nhint\nrestart\nhint\n' --resume poor
holds poor "${way_cleared}i1\noffer E\ngate\nrestart\n"
leaves_only poor
