import ./axes { Axes }

// A whole table in memory, with one finite value for each combination of the settings.
pub data Sweep { axes: Axes, values: List<F64> } where values.size == axes.entry_count
