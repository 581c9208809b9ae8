// Times, reports and checks one call of `resolve`, for the scripts here.
import reconcile { Catalog, Options, Resolution, resolve }

pub data Wrong { shape: Text }
pub data TooSlow { shape: Text, time: Duration, limit: Duration }

pub data Trial { shape: Text, resolution: Resolution, time: Duration }

// Resolves a catalog, and prints how that went.
pub fn Trial.new(shape: Str, catalog: Catalog, options: Options = Options {}) -> Trial {
  start = Clock.monotonic()
  resolution = resolve(catalog, options)
  time = Clock.monotonic() - start

  Catalog { records, links, candidates, .. } = catalog
  listed = resolution.near_misses.size + resolution.blocked.size
  given = "{records.size} records, {links.size} links, {candidates.size} candidates"
  Console.print("{shape}: {given}, {resolution.merges.size} merges, {listed} to review, in {time}")
  Trial { shape, resolution, time }
}

pub fn Trial.check(self, is_right: fn(Resolution) -> Bool) {
  if not is_right(@resolution) { fail Wrong { shape: @shape } }
}

pub fn Trial.check_time(self, limit: Duration) {
  if @time > limit { fail TooSlow { shape: @shape, time: @time, limit } }
}
