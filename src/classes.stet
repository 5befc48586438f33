// The classes that students are placed in.
import json { Json }
import ./marks { Marks }
import ./names { Name }

// A class takes the totals from `from` up to, but not including, the next class's.
pub data Class { name: Name, from: Marks }
pub Class is Json

// An exam's classes, from the lowest to the highest. Every total belongs to exactly one.
pub type Classes = List<Class>
  where it.size > 0 and it[0].from == 0 and every i in 1..it.size { it[i - 1].from < it[i].from }

// The position of the class that a total belongs to.
pub fn class_of(classes: Classes, total: Marks) -> Size {
  claim result < classes.size
  claim every at in 1..classes.size { (at <= result) == (classes[at].from <= total) }

  classes[1..].count(class => class.from <= total)
}

// Whether a boundary is this far from the total, and none is nearer. One class has no boundary.
pub spec fn is_distance(classes: Classes, total: Marks, distance: Marks?) -> Bool {
  nearest = distance else return classes.size == 1
  (any at in 1..classes.size {
    (classes[at].from.units - total.units).abs() == nearest.units
  })
    and every at in 1..classes.size {
      (classes[at].from.units - total.units).abs() >= nearest.units
    }
}

// Returns none if there's only one class.
pub fn distance_to_boundary(classes: Classes, total: Marks) -> Marks? {
  claim is_distance(classes, total, result)

  classes[1..].map(class => (class.from - total).abs()).min()
}
