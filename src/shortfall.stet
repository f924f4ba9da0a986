// Measures how far some answers fell short of their own predictions.
import ./pools { Answer, Chance, whole }

// How far the sum of the predictions from `from` to `to` exceeds the number right, in units.
pub spec fn between(answers: [Answer], from: Chance, to: Chance) -> Int {
  answers.sum(answer => {
    if from <= answer.predicted <= to { answer.predicted.units - Int(answer.is_right) * whole } else { 0 }
  })
}
