// Each mountain has its own light and its own time of day.
import ../rules/peaks { Peak }

pub table Mood | zenith: Str | horizon: Str | sun: Str | ranges: Str | valley_grass: Str
    | high_grass: Str | needles: Str {
  morning | "#4f9fc4" | "#f8ebc4" | "#fff7dc" | "#4d7f9c" | "#7da84e" | "#b4c468" | "#3c7a4c"
  noon    | "#2f78b8" | "#cfeaf0" | "#ffffff" | "#3f679b" | "#6ba25a" | "#a5c47a" | "#2f7354"
  autumn  | "#6c8fa8" | "#f6d9a0" | "#fff0c2" | "#7a6a86" | "#9aa246" | "#d0b45c" | "#53733c"
  dawn    | "#7f86c2" | "#fbd3c0" | "#fff1e0" | "#6a6ba0" | "#68a06a" | "#a9c387" | "#35705c"
  dusk    | "#4a3f7c" | "#f7a05c" | "#ffe2a0" | "#6b3f66" | "#8d9a4a" | "#caa85a" | "#436644"
}

pub table mood_of(peak: Peak) -> Mood {
  :larch    => :morning
  :marmot   => :noon
  :rattle   => :autumn
  :shepherd => :dawn
  :cinder   => :dusk
}
