// The parade that's open, and which of its formations is being looked at.
import storage
import ../rules/sample

live saved = storage.slot("parade", sample.parade())

pub live parade = @saved.value
pub live index = 0
pub live formation = @parade.formations[@index]
