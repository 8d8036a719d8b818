// The plain values that the routes and the rules share.
import json { Json }
import sql { Row }

pub type Name = Text where 1 <= it.char_count() <= 100

pub type ProviderKind = center | home
pub ProviderKind is Json
pub ProviderKind is Row
