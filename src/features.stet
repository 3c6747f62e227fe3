// What an app declares.
import ./catalog { Operations }

// A feature works only if the app holds all that it needs.
pub data Feature { name: Text, needs: Operations }
