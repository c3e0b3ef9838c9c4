// The names in the invented years.
import ../rules/visit { Firm, JobType, Part, Plumber, known_ages }

pub const rosa = Plumber { full_name: "Rosa Marin", short_name: "Rosa" }
pub const dean = Plumber { full_name: "Dean Whitlock", short_name: "Dean" }
pub const omar = Plumber { full_name: "Omar Haddad", short_name: "Omar" }
pub const june = Plumber { full_name: "June Park", short_name: "June" }
pub const tomas = Plumber { full_name: "Tomas Novak", short_name: "Tomas" }
pub const priya = Plumber { full_name: "Priya Nair", short_name: "Priya" }
pub const walt = Plumber { full_name: "Walt Becker", short_name: "Walt" }
pub const ines = Plumber { full_name: "Ines Duarte", short_name: "Ines" }
pub const carl = Plumber { full_name: "Carl Osei", short_name: "Carl" }
pub const finn = Plumber { full_name: "Finn Doyle", short_name: "Finn" }

pub const drain = JobType { label: "Blocked drains" }
pub const faucet = JobType { label: "Faucets" }
pub const toilet = JobType { label: "Toilets" }
pub const leak = JobType { label: "Hidden leaks" }
pub const heater = JobType { label: "Water heaters" }
pub const repipe = JobType { label: "Repiping" }

pub const cartridge = Part { label: "Mixer cartridge" }
pub const coupling = Part { label: "Pipe coupling" }
pub const fill_valve = Part { label: "Fill valve" }
pub const thermocouple = Part { label: "Thermocouple" }
pub const trap = Part { label: "P-trap kit" }
pub const wax_ring = Part { label: "Wax ring" }

pub const firm = Firm(
  [rosa, dean, omar, june, tomas, priya, walt, ines, carl, finn],
  [drain, faucet, toilet, leak, heater, repipe],
  known_ages,
  [cartridge, coupling, fill_valve, thermocouple, trap, wax_ring],
)
