// What the server has to give, and when it counts as overloaded.
import ./process { Resource }
import ./timeline { Timeline }

pub type Capacity = Int where it >= 1
pub type Percent = Int where 1 <= it <= 100

pub data Server {
  cores: Capacity,
  memory: Capacity? = none,  // In KiB.
  processes: Capacity? = none,
  threshold: Percent = 90,
}

// Returns none for a resource that isn't watched.
pub fn Server.capacity(self, resource: Resource) -> Capacity? {
  match resource {
    :cpu => @cores
    :memory => @memory
    :processes => @processes
  }
}

pub fn Server.watched(self) -> List<Resource> {
  Resource.all.filter(resource => @capacity(resource) is not none)
}

// The fraction of a watched resource that this usage takes up, over this length of time.
pub fn Server.share(self, resource: Resource, usage: F64, length: Int) -> F64 {
  capacity = @capacity(resource) else panic("only watched resources are measured")
  usage / F64(capacity) / F64(length)
}

// The usage that takes up this fraction of a watched resource, over this length of time.
pub fn Server.usage(self, resource: Resource, share: F64, length: Int) -> F64 {
  share / @share(resource, 1.0, length)
}

pub fn Server.threshold_share(self) -> F64 { F64(@threshold) / 100.0 }

pub fn Server.is_overloaded(self, timeline: Timeline, slot: Int) -> Bool {
  require 0 <= slot < timeline.grid.size
  claim result == any resource: Resource {
    @capacity(resource) is some(capacity)
      and timeline.usage(resource)[slot] * 100 >= capacity * timeline.grid.step * @threshold
  }

  Resource.all.any(resource => @is_exhausted(timeline, resource, slot))
}

pub fn Server.is_exhausted(self, timeline: Timeline, resource: Resource, slot: Int) -> Bool {
  capacity = @capacity(resource) else return false
  timeline.usage(resource)[slot] * 100 >= i128(capacity) * timeline.grid.step * @threshold
}
