// Exposes, washes and dries a virtual cyanotype. This file is what a C program calls.

import ./problem { Problem }

// Says what a problem means, in English. The text is never freed, and has no zero byte after it.
export fn describe(problem: Problem) -> Str { problem.message }
