// Lemmas that only the proofs in exposure.stet need.
part of exposure

proof fn every_part_has_a_figure(parts: [Contribution]) {
  decreases parts.size

  claim every part in parts {
    any figure in parts.chunks_by(each => each.target) { figure[0].target == part.target }
  }

  if parts.chunks_by(each => each.target).first() is some(first) {
    every_part_has_a_figure(parts[first.size..])
  }
}

proof fn lone_part_is_exposed(part: Contribution, figure: [Contribution], all: [Contribution]) {
  require stands_alone(part, all), figure.size > 0
  require every each in figure {
    each.target == part.target
      and each.amount.net != 0.0
      and any other in all { identical(other, each) }
  }

  claim (every each in figure { each.supplier == figure[0].supplier })
    or (any gateway in part.gateways {
      every each in figure { each.gateways.has(gateway) }
    })
}
