# The sample workshop's own words
fault: loses power; no power; sluggish
fault: overheats; runs hot
phrase: power steering; no power loss
part: turbocharger; turbo; turbo assy
part: boost hose; charge air hose
routine: road test; no fault found; annual inspection
