# fingermap
An ordered map whose fingers make nearby searches cheap. SPEC.md describes it.
