// A Map never gives memory back by itself, so each one that holds proposals has a Peak beside it.

// The most entries that a map has had since it was last trimmed.
internal type Peak { size: Int }

internal fn Peak.new() -> Peak { Peak { size: 0 } }

// Trimming a map this small would save little, and a quiet key would do it on every call.
const small_size = 8

// Call this after each removal. Once three quarters of a map's entries have gone, it frees the
// spare capacity and returns true. Those removals pay for the copying.
internal fn trim<K: Key + Copy, V: Copy>(edit map: Map<K, V>, edit peak: Peak) -> ignorable Bool {
  claim identical(map.entry_list(), (old map).entry_list()) and map.size == old map.size
  claim every key: K { identical(map.get(key), (old map).get(key)) }

  peak.size = max(peak.size, map.size + 1)
  if peak.size <= small_size or map.size > peak.size / 4 { return false }
  map.shrink_to_fit()
  peak.size = map.size
  true
}
