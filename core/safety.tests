import ./cost { Kind }
import ./samples { region_of }

// Each change is a kind, a site and an anchor.
fn is_accepted(sites: [Site], changes: [(Kind, Site, Site)]) -> Bool {
  are_safe(changes.map(((kind, site, anchor)) => Change { kind, site, anchor }), region_of(sites))
}

test is_accepted {
  [0, 1, 3], [(:expand, 4, 1), (:contract, 0, 1), (:contract, 3, 1)] => true
  [1], [(:move, 3, 1)]                           => true
  [1], [(:contract, 1, 0)]                       => false  // This is the last copy.
  [0, 1], [(:contract, 0, 1), (:contract, 1, 0)] => false  // So is the second of these.
  [0, 1, 3], [(:contract, 1, each(0, 3))]        => false  // This would leave a gap.
  [0, 1], [(:expand, 3, 1), (:contract, 1, 0)]   => false  // So would these together.
  [0, 1], [(:move, 3, 1)]                        => false
  [1], [(:move, 3, 1), (:expand, 4, 1)]          => false
  [1], [(:expand, 3, 1), (:expand, 3, 1)]        => false
  [1], [(:expand, each(1, 2, 5), 1)]             => false
  [1], [(:expand, 2, 0)]                         => false
}
