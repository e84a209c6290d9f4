// An ordered map whose fingers make nearby searches cheap.

pub module
