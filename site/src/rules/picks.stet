// The move that the director has picked.
import json { Json }
import ./keys { Shift }

// Until the director picks a key, the page follows its own suggestion.
pub data Pick is Json { shift: Shift? = none }
