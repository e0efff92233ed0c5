// Checks the stores file, which has the address of each store's devices.
import json { Json }
import settings
import system
import web
import ./devices { Gateway, Register }

type RegisterUrls = Map<Text, system.Setting> where it.size > 0, "needs at least one register"

pub data Addresses is Json { gateway: system.Setting, registers: RegisterUrls }

pub type Config = Map<Text, Addresses> where it.size > 0, "needs at least one store"

pub data BadAddress { store: Text, problem: Text }

pub BadAddress is Shown {
  fn text(self) -> Text { "store {@store}: {@problem}" }
}

pub data Store { name: Text, gateway: Gateway, registers: List<Register> }

// An address that appears twice was probably pasted over one that's now missing.
fn unused_site(store: Str, address: system.Setting, edit used: Set<Text>) -> web.Site {
  if not used.add(address.trim_suffix("/")) {
    fail BadAddress { store, problem: "{address} is listed twice" }
  }

  invalid = BadAddress { store, problem: "{address} isn't an http or https address" }
  url = settings.parse_url(address) else fail invalid
  web.site(url) catch _ { fail invalid }
}

pub fn from_config(config: Config, timeout: Duration) -> List<Store> {
  // No store or register is left out.
  claim if succeeds {
    result.size == config.size and every i, entry in config.entry_list() {
      result[i].name == entry.key and result[i].registers.size == entry.value.registers.size
    }
  }

  var all = List<Store>(), used = Set<Text>()
  for name, addresses in config {
    gateway = Gateway.new(unused_site(name, addresses.gateway, edit used), timeout)
    var registers = List<Register>()
    for lane, address in addresses.registers {
      registers.push(Register.new(lane, unused_site(name, address, edit used), timeout))
    }

    all.push(Store { name, gateway, registers })
  }

  all
}
