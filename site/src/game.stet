// The valley that's open.
import ./rules/valley { Valley }

pub var valley = Valley(1)
