// Strength and ripeness have no units, so their numbers only mean something beside hers.
import ./dough { Dough, percent }
import ./fairness { has_fault }
import ./faults { Fault }

pub table Quality | least: Int | most: Int {
  strength        | 54         | 84
  ripeness        | 27         | 90
}

// Her range is just where a loaf has neither of that quality's faults.
claim every loaf: Dough {
  has_fault(loaf, :weak) == (loaf.strength < Quality.strength.least * percent)
    and has_fault(loaf, :tough) == (loaf.strength > Quality.strength.most * percent)
    and has_fault(loaf, :bland) == (loaf.ripeness < Quality.ripeness.least * percent)
    and has_fault(loaf, :sour) == (loaf.ripeness > Quality.ripeness.most * percent)
}

// Returns the loaf's number, rounded away from hers, for the four faults that give one.
pub fn number_behind(fault: Fault, loaf: Dough) -> (Quality, Int)? {
  claim (result is not none) == (fault is :weak | :tough | :bland | :sour)
  claim if result is some((quality, number)) {
    exact = if fault is :weak | :tough { loaf.strength } else { loaf.ripeness }
    (quality is :strength) == (fault is :weak | :tough)
      and if fault is :weak | :bland {
        number * 1000 <= exact < (number + 1) * 1000
      } else {
        (number - 1) * 1000 < exact <= number * 1000
      }
  }

  // Len never turns a loaf down with a number that could have been hers.
  claim if result is some((quality, number)) and has_fault(loaf, fault) {
    number < quality.least or number > quality.most
  }

  match fault {
    :weak => (:strength, loaf.strength.floor_div(percent))
    :tough => (:strength, loaf.strength.ceil_div(percent))
    :bland => (:ripeness, loaf.ripeness.floor_div(percent))
    :sour => (:ripeness, loaf.ripeness.ceil_div(percent))
    else => none
  }
}

expect number_behind(:weak, Dough { strength: 53_999 }) == (Quality.strength, 53)
expect number_behind(:tough, Dough { strength: 84_001 }) == (Quality.strength, 85)
expect number_behind(:bland, Dough { ripeness: 26_999 }) == (Quality.ripeness, 26)
expect number_behind(:sour, Dough { ripeness: 90_001 }) == (Quality.ripeness, 91)
expect number_behind(:sour, Dough { ripeness: 91_000 }) == (Quality.ripeness, 91)
