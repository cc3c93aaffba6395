// What the text of an option, a log or the output means, for the claims on the code that reads and
// writes them. Like terms.stet, it's written from the spec's words, limits included, and calls none
// of the code.
import ./failure { Failure }
import ./layout { Layout, Sensor }
import ./maturity { Assessment, Log, Reading }
import ./pour { Verdict }

part grammar/numbers, grammar/options, grammar/log, grammar/output
