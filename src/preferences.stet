// What a wizard runs with. The file keeps those of the last one that wrote it.
import ./formats { Format }
import ./record { Tolerance, default_tolerance }

pub data Preferences { format: Format = :rpy, tolerance: Tolerance = default_tolerance }
