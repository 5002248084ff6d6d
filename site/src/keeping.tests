import ./blot { Point }

const corner = Point { x: 0.0, y: 0.0 }

test is_due {
  :nothing, [:hand(:lift)], true, 9000.0                   => false
  :drying, [], true, 0.0                                   => true
  :drying, [], false, 5001.0                               => true
  :drying, [:hand(:lift)], false, 5000.0                   => false
  :edits, [], true, 0.0                                    => true
  :edits, [], false, 5001.0                                => true
  :edits, [:hand(:move(corner))], false, 5000.0            => false
  :edits, [:hand(:lift), :hand(:move(corner))], false, 0.0 => true
  :edits, [:wax_margin], false, 0.0                        => true
  :edits, [:undo], false, 0.0                              => true
  :edits, [:redo], false, 0.0                              => true
  :edits, [:answer(:replace)], false, 0.0                  => true
}
