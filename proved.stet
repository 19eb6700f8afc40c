// Laws about several calls, with a part for each subject. This module is only here for its proofs,
// and users can't import it.

part proved_recording, proved_listing, proved_stores, proved_damage

import ./codec/layout
import ./codec/saving
import ./codec/store_layout
import ./coolbox {
  AllowedRange, Damaged, JoiningGap, MemorySize, NoTrip, Period, Reading, Recorder, Schedule, Trip,
}
import ./recorder as recording
import ./trip as listing
