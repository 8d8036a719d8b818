// The plain values that the routes and the rules share.
import json { Json }
import sql { Row }
import time

pub type Name = Text where 1 <= it.char_count() <= 100

pub type ProviderKind = center | home
pub ProviderKind is Json
pub ProviderKind is Row

pub type Usd = Decimal(2)

// A rate or a contribution.
pub type Amount = Usd where 0 <= it <= 1_000_000

// Postgres has no year 0.
pub type Day = time.Date where it.year >= 1
pub type Month = time.YearMonth where it.year >= 1

pub type LineKind = attended | absent
pub LineKind is Json
pub LineKind is Row

pub type Status = unconfirmed | confirmed | disputed | withdrawn | reversed
pub Status is Json
pub Status is Row

// A void line is kept only for the record. It can't change, and is in no other line's way.
pub fn Status.is_void(self) -> Bool { self is :withdrawn | :reversed }

pub const max_lines_at_once = 1000

pub type LineIds = List<Int> where 1 <= it.size <= max_lines_at_once
