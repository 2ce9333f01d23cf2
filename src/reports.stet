// What a bad log means for a list of complaints.
import ./problems { BadLog }

// A log's fault, with the positions of the complaints that the log might bear on.
pub data Damage { fault: BadLog, concerns: Set<Int> }
