// The first screen after signing in.
import ./layout { MemberLayout }

view HomeScreen() at "/" in MemberLayout { <h1>"Welcome"</h1> }
