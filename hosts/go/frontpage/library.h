#include "lib/frontpage.h"

// The header defines each of these types as a macro for itself, which cgo reports as inconsistent
// when the Go code is in several files.
#undef frontpage_FaultList
#undef frontpage_IntList
#undef frontpage_MapTextSize
#undef frontpage_MapTextTerms
#undef frontpage_ReasonList
#undef frontpage_SetText
#undef frontpage_TextList

// The layout of Reason.limit_reached, which has no name of its own in the header.
typedef __typeof__(((frontpage_Reason *)0)->limit_reached) limit_reached;
