// Steering a machine toward a segment's aim, or just toward its band.
import server/scenarios { power_loss, send_sigterm, start, write_file }
import ../fixtures { long_json, with_aim }
import ./recipes { recipes_file }
import ./steps { send, send_range, status_of, with_recipes, with_server }

with scenarios

// The long recipe as `aimed`, with an aim in each segment, and as `part`, with one for rewarming.
fn recipes_with_aims(melt_aim: Str) -> List<(Text, Text)> {
  var aimed = with_aim(long_json, "melt", melt_aim)
  aimed = with_aim(aimed, "cool", "27.5")
  aimed = with_aim(aimed, "rewarm", "31.5")
  part = with_aim(long_json, "rewarm", "31.7")
  [("aimed", aimed), ("part", part)]
}

test "a machine is steered toward the aim by its rounded reading, and the whole band still counts" {
  with_recipes(recipes_with_aims("47"), () => {
    expect send("A", "BATCH x aimed") == "OK new"
    expect send("A", "READ 0 22") == "OK heat melt not-yet"
    expect send("A", "READ 10 46.8999") == "OK heat melt not-yet"
    expect send("A", "READ 20 46.9") == "OK hold melt not-yet"
    expect send("A", "READ 30 47.10004") == "OK hold melt not-yet"
    expect send("A", "READ 40 47.1001") == "OK cool melt not-yet"
    expect status_of("x")
      == "OK aimed melt not-yet at=40 celsius=47.1001 hold=270 work=- cold=- lost=-"
  })
}

test "the aim is that of the segment that's running after the reading, even in temper or if late" {
  with_recipes(recipes_with_aims("47"), () => {
    expect send("A", "BATCH x aimed") == "OK new"
    send_range("A", 0, 290, "46", "OK heat melt not-yet")
    expect send("A", "READ 300 47") == "OK cool cool not-yet"
    send_range("A", 310, 420, "27.9", "OK cool cool not-yet")
    expect send("A", "READ 430 27.5") == "OK heat rewarm not-yet"
    send_range("A", 440, 490, "31", "OK heat rewarm not-yet")
    expect send("A", "READ 500 32") == "OK cool rewarm in-temper"

    expect send("A", "READ 510 31.6") == "OK hold rewarm in-temper"
    expect send("A", "READ 505 31.2") == "OK heat rewarm in-temper late"
    expect send("A", "READ 520 33") == "OK cool rewarm in-temper"
    expect send("A", "READ 530 33.1") == "OK heat melt lost-overshoot"
  })
}

test "a segment with no aim is steered toward its band, beside one that has an aim" {
  with_recipes(recipes_with_aims("47"), () => {
    expect send("A", "BATCH x part") == "OK new"
    send_range("A", 0, 290, "45", "OK hold melt not-yet")
    expect send("A", "READ 300 45") == "OK cool cool not-yet"
    send_range("A", 310, 420, "28", "OK hold cool not-yet")
    expect send("A", "READ 430 28") == "OK heat rewarm not-yet"
    expect send("A", "READ 440 31.5") == "OK heat rewarm not-yet"
    expect send("A", "READ 450 31.8") == "OK hold rewarm not-yet"
  })
}

test "a batch keeps its aims through a restart and an edit to the file" {
  with_recipes(recipes_with_aims("47"), () => {
    expect send("A", "BATCH x aimed") == "OK new"
    expect send("A", "READ 0 47") == "OK hold melt not-yet"
    if each(true, false) { send_sigterm() } else { power_loss() }
    write_file("recipes.json", recipes_file(recipes_with_aims("49")))
    start([])

    expect send("B", "BATCH x aimed") == "OK resumed 0"
    expect send("B", "READ 10 48") == "OK cool melt not-yet"
    expect send("B", "BATCH y aimed") == "OK new"
    expect send("B", "READ 10 48") == "OK heat melt not-yet"
  })
}

// It moves 0.3 degrees for each heat or cool, but 20 seconds late.
test "a bowl that lags comes into temper if its recipe has no aims" {
  with_server(() => {
    expect send("A", "BATCH x long") == "OK new"
    var tenths = 200, moves: List<Int> = [0, 0], reply = ""
    for at in 0..=2400 by 10 {
      reply = send("A", "READ {at} {tenths / 10}.{tenths % 10}")
      moves.push(match reply.words().get(1) else "" {
        "heat" => 3
        "cool" => -3
        else => 0
      })

      tenths += moves.remove(0)
    }

    expect reply == "OK hold rewarm in-temper"
  })
}
