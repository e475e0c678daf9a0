// Keeps track of which nodes a set of roots still reaches, as references come and go.

pub module
