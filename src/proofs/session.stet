// Why a warning is still whole when other lines come before it.
part of session

proof fn warning_survives(earlier: [Text], lines: [Text], referee: Referee) {
  claim if referee.held is some(action) and warns_of(lines, referee.game, action) {
    warns_of(earlier + lines, referee.game, action)
  }
}
