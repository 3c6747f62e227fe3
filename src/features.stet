// What an app declares.
import ./catalog { Operations }

// A feature works only if the app holds all that it needs. Essential ones are asked for first.
pub data Feature { name: Text, needs: Operations, is_essential: Bool = false }

pub fn declared_by(features: [Feature]) -> Operations {
  claim every operation: Text {
    result.has(operation) == any feature in features { feature.needs.has(operation) }
  }

  var operations = Set<Text>()
  for feature in features { operations.add_all(feature.needs) }
  operations
}
