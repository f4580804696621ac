// Why a link didn't lock.

part of training

pub type Lane = Int where 0 <= it < max_lanes

pub type Fault = too_weak(Lane) | too_strong(Lane) | no_window(Lane) | unsettled | silent

Fault is Shown {
  fn text(self) -> Text {
    match self {
      :too_weak(lane) => "lane {lane} is too weak at full strength"
      :too_strong(lane) => "lane {lane} is too strong at the least strength"
      :no_window(lane) => "lane {lane} goes from too weak to too strong without locking"
      :unsettled => "the lanes didn't all lock in {max_probes} probes"
      :silent => "the projector didn't answer"
    }
  }
}

fn lane_fault(lane: Lane, edge: Edge) -> Fault {
  if edge > max_strength { return :too_weak(lane) }
  if edge == 0 { :too_strong(lane) } else { :no_window(lane) }
}
