// Why an allowance's usage is that of just its solids.
part of survey

proof fn Scope.joined_gathers(
  self,
  pieces: [Stretch],
  apart: [Stretch],
  index: Int,
  throughs: [Through?],
) {
  require @gathers(pieces, index, throughs), are_within(pieces, apart)
  require every half: Half {
    if have(apart, half) { have(pieces, half) }
  }

  claim @gathers(apart, index, throughs)
}

pub proof fn Survey.has_finding(self, scope: Scope, at: Size) {
  require @is_true_of(scope), at < scope.solids.size

  spec solid = scope.solids[at]
  claim at < @findings.size and (@findings[at] is not none) == scope.lists(solid)
  claim if @findings[at] is some(finding) and finding.ruling == :allowed {
    scope.allowances.names(solid.name)
  }
}

pub proof fn Survey.allows_no_more(self, scope: Scope, at: Size) {
  require @is_true_of(scope), at < scope.solids.size, scope.step > 0
  require @findings.get(at) is some(some(finding)) and finding.ruling == :allowed

  spec solid = scope.solids[at]
  claim scope.allowances.covering(solid.name, scope.line) is some(index)
    and scope.allowances.list.get(index) is some(allowance)
    and not scope.is_too_high(solid, allowance)
    and @usages.get(index) is some(usage)
    and allowance.permits_length(length_of(usage.stretches), scope.grid, scope.step)
    and every other in scope.solids {
      if scope.covers(other, index) {
        through.hold_surface(usage.stretches, scope.limit, other.surface(), scope.step)
      }
    }

  prove scope.is_finding(@findings[at], solid, @line, @usages)
  index = scope.allowances.covering(solid.name, scope.line) else return
  prove every i, other in scope.solids {
    if scope.covers(other, index) {
      through.hold_surface(@usages[index].stretches, scope.limit, other.surface(), scope.step)
    }
  } by {
    @usage_holds(scope, index, i)
  }
}

proof fn Survey.usage_holds(self, scope: Scope, index: Size, at: Size) {
  require @is_true_of(scope),
    at < scope.solids.size,
    scope.step > 0,
    index < @usages.size,
    scope.covers(scope.solids[at], index)

  spec surface = scope.solids[at].surface()
  claim through.hold_surface(@usages[index].stretches, scope.limit, surface, scope.step)

  prove scope.is_finding(@findings[at], scope.solids[at], @line, @usages)
  finding = @findings[at] else return
  through.wider_hold_surface(
    finding.through.stretches,
    @usages[index].stretches,
    scope.limit,
    surface,
    scope.step,
  )
}
